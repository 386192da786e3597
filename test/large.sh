#!/bin/sh
# Checks long polynomials in an optimized build, since the other tests run without vector code.
set -e

folder=$(mktemp -d)
trap 'rm -r "$folder"' EXIT

stet build tests/large/main.stet -o "$folder/large"
"$folder/large"

# Most processors run other machine code.
stet build tests/large/main.stet --no-avx512 -o "$folder/narrow"
"$folder/narrow"
