# For the scripts in test/. It builds the library for C in the folder $lib, and `link SOURCE PROGRAM`
# then builds a program that calls it.
stet build --lib c salestax.stet -o "$lib"
link() {
  cc -O2 -Wall -Wextra -Werror -iquote "$lib" -iquote hosts/c "$1" \
    "$lib/salestax_rt.c" "$lib/salestax_try.c" "$lib/libsalestax.a" -pthread -o "$2"
}
