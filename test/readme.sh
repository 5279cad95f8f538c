#!/bin/sh
# Checks that README.md's examples work as they're written.
set -eu
. test/c/build.sh

run_example() {
  awk -v n="$1" '/^```/ { is_c = $0 == "```c" && ++seen == n; next } is_c' README.md > "$work/example.c"
  link "$work/example.c" "$work/example"
  "$work/example" > "$work/example.out"
}

run_example 1
test "$(cat "$work/example.out")" = "1000 + 60 tax"

run_example 2
diff - "$work/example.out" <<'END'
sale: 6860, of which the port has 26
note: -2287, of which the port has -9
note: -2286, of which the port has -8
stands: 2287, of which the port has 9
rest: -2287, of which the port has -9
END

run_example 3
test "$(cat "$work/example.out")" = "33000, and the shire has 0"
