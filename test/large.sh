#!/bin/sh
# Checks long polynomials in an optimized build, since the other tests run without vector code.
set -e

folder=$(mktemp -d)
trap 'rm -r "$folder"' EXIT

for program in main handover; do
  stet build "tests/large/$program.stet" -o "$folder/$program"
  "$folder/$program"
done
