#!/bin/sh
# Checks the factors of polynomials that are too long for Berlekamp's method.
. test/common.sh

build_and_run long_factors
