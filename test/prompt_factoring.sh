#!/bin/sh
# Times the factoring of long irreducible polynomials against their test.
. test/common.sh

build_and_run prompt_factoring
