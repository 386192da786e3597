#!/bin/sh
# Checks the factors of polynomials that are too long for Berlekamp's method, without AVX-512.
. test/common.sh

build_and_run long_factors --no-avx512
