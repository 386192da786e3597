#!/bin/sh
# Checks that refusals and failures come promptly in an optimized build.
set -e

folder=$(mktemp -d)
trap 'rm -r "$folder"' EXIT

stet build tests/large/prompt_refusals.stet -o "$folder/waits"
"$folder/waits"
