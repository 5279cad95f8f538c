#!/bin/sh
# Builds the library for C, and runs the C programs that call it. It runs in the package's folder.
set -eu

stet build --lib c salestax.stet -o dist/c
link() {
  cc -O2 -Wall -Wextra -Werror -iquote dist/c "$1" dist/c/salestax_rt.c dist/c/salestax_try.c \
    dist/c/libsalestax.a -pthread -o "$2"
}

link hosts/c/tests.c dist/tests
dist/tests
dist/tests 1000000
