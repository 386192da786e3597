#!/bin/sh
# Checks the answers of an optimized build, since the other tests run without vector code.
. test/common.sh

build_and_run answers
