#!/bin/sh
# Checks the answers of the machine code that processors without AVX-512 run.
. test/common.sh

build_and_run answers --no-avx512
