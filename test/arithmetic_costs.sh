#!/bin/sh
# Checks the time and the memory that long arithmetic takes.
. test/common.sh

build_and_run arithmetic_costs
