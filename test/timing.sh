#!/bin/sh
# Checks from C how time grows with the tables, the invoice and the returns.
set -eu
. test/c/build.sh

run_tests time_many_products time_many_taxes time_many_districts time_long_returns
