#!/bin/sh
# Times the factoring of irreducible polynomials. It's apart from waits.sh so that each takes under
# a minute.
set -e

folder=$(mktemp -d)
trap 'rm -r "$folder"' EXIT

stet build tests/large/prompt_factoring.stet -o "$folder/waits"
"$folder/waits"
