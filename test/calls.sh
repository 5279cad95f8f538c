#!/bin/sh
# Checks the library's calls from C.
set -eu
. test/c/build.sh

run_tests sales returns stops million_lines
