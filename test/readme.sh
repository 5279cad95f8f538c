#!/bin/sh
# Checks that README.md's examples work as they're written, and print what it shows.
set -eu
. test/c/build.sh

# `block KIND N` prints the Nth of README.md's blocks whose kind matches.
block() {
  awk -v opening="^\`\`\`($1)\$" -v n="$2" '/^```/ { is_wanted = $0 ~ opening && ++seen == n; next } is_wanted' README.md
}

# The commands run in a copy, so that they can't replace a release in out/.
copy=$(mktemp -d)
trap 'rm -rf "$copy"' EXIT
cp -R ./*.stet proofs hosts "$copy"

# The Nth example, in either language, prints the Nth block of text.
n=0
for kind in $(sed -n 's/^```\(sh\)$/\1/p; s/^```\(c\)$/\1/p' README.md); do
  n=$((n + 1))
  block 'sh|c' "$n" > "$work/example.$kind"
  if test "$kind" = sh; then
    (cd "$copy" && sh -e) < "$work/example.sh" > "$work/printed"
  else
    link "$work/example.c" "$work/example"
    "$work/example" > "$work/printed"
  fi

  block text "$n" | diff - "$work/printed"
done

test "$n" -gt 0 && test -z "$(block text $((n + 1)))"
