#!/bin/sh
# The rest of large.sh without AVX-512. It's apart from narrow.sh so that each takes under a minute.
set -e

folder=$(mktemp -d)
trap 'rm -r "$folder"' EXIT

stet build tests/large/handover.stet --no-avx512 -o "$folder/handover"
"$folder/handover"
