#!/bin/sh
# Checks what a field's products cost in optimized builds, with and without AVX-512.
set -e

folder=$(mktemp -d)
trap 'rm -r "$folder"' EXIT

stet build tests/large/field_costs.stet -o "$folder/wide"
"$folder/wide"
stet build tests/large/field_costs.stet --no-avx512 -o "$folder/narrow"
"$folder/narrow" narrow
