#!/bin/sh
# Adds the package to a new project, and releases a program that calls it.
. test/common.sh

package=$(pwd)
cd "$folder"
stet new . tool empty
stet add "$package" bits/carryless
cat > main.stet <<'END'
import bits/carryless { Field, Poly }

fn main() { Console.print(Field(Poly.from_word(0x11b)).inverse(Poly.from_word(0x53)).hex()) }
END

stet release main.stet -o inverse
test "$(./inverse)" = ca
