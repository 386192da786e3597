#!/bin/sh
# Checks that refusals and failures come promptly.
. test/common.sh

build_and_run prompt_refusals
