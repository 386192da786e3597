#!/bin/sh
# Checks what a field's products cost, with and without AVX-512.
. test/common.sh

# On an AMD EPYC, about one copy of a program's file in twelve runs some width of field up to five
# times slower, for as long as it stays in the same pages of memory. So it gets five copies, and one
# looser limit without AVX-512. Every other processor has to meet the usual limits at the first try.
if grep -qs '^model name.*AMD EPYC' /proc/cpuinfo; then
  copies="1 2 3 4 5"
  limits_without_avx512=epyc_without_avx512
else
  copies=1
  limits_without_avx512=usual
fi

# Only a program that's too slow, which exits with 1, is tried from a new copy. The old ones are
# kept, so that it gets other pages.
check_with_limits() {
  for copy in $copies; do
    cp "$program" "$program$copy"
    status=0
    "$program$copy" "$1" || status=$?
    if [ "$status" -ne 1 ]; then break; fi
  done

  return "$status"
}

build field_costs
check_with_limits usual
build field_costs --no-avx512
check_with_limits "$limits_without_avx512"
