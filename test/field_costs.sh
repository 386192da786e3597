#!/bin/sh
# Checks what a field's products cost in optimized builds, with and without AVX-512.
. test/common.sh

# On an AMD EPYC, about one copy of a program's file in twelve runs some width of field up to five
# times slower, for as long as it stays in the same pages of memory. So a program that's too slow,
# which exits with 1, is tried from a new copy. The old ones are kept, so that it gets other pages.
check() {
  for copy in 1 2 3 4 5; do
    cp "$program" "$program$copy"
    status=0
    "$program$copy" "$@" || status=$?
    if [ "$status" -ne 1 ]; then break; fi
  done

  return "$status"
}

build field_costs
check
build field_costs --no-avx512
check narrow
