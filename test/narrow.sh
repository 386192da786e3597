#!/bin/sh
# The main checks of large.sh, in the machine code that processors without AVX-512 run.
set -e

folder=$(mktemp -d)
trap 'rm -r "$folder"' EXIT

stet build tests/large/main.stet --no-avx512 -o "$folder/main"
"$folder/main"
