#!/bin/sh
# Checks what calls cost in an optimized build.
set -e

folder=$(mktemp -d)
trap 'rm -r "$folder"' EXIT

stet build tests/large/costs.stet -o "$folder/costs"
"$folder/costs"
