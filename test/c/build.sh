# The scripts in test/ begin with this, in the package's folder. It builds the library for C in $work,
# a folder that's the script's own.
work=dist/test/$(basename "$0" .sh)
stet build --lib c salestax.stet -o "$work"

# `link SOURCE PROGRAM` builds a program that calls the library.
link() {
  cc -O2 -Wall -Wextra -Werror -iquote "$work" -iquote hosts/c "$1" \
    "$work/salestax_rt.c" "$work/salestax_try.c" "$work/libsalestax.a" -pthread -o "$2"
}

# `run_tests NAME...` builds and runs those programs of test/c/.
run_tests() {
  for name in "$@"; do
    link "test/c/$name.c" "$work/$name"
    "$work/$name"
  done
}
