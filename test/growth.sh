#!/bin/sh
# Checks from C how time grows with the tables. It runs in the package's folder.
set -eu

lib=dist/growth_lib
. test/c/build.sh

for program in speed growth country; do
  link "hosts/c/$program.c" "dist/$program"
  "dist/$program"
done

link test/c/time_long_returns.c dist/time_long_returns
dist/time_long_returns
