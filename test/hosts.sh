#!/bin/sh
# Builds the library for C, and runs the C programs that call it. It runs in the package's folder.
set -eu

stet build --lib c salestax.stet -o dist/c
link() {
  cc -O2 -Wall -Wextra -Werror -iquote dist/c -iquote hosts/c "$1" \
    dist/c/salestax_rt.c dist/c/salestax_try.c dist/c/libsalestax.a -pthread -o "$2"
}

link hosts/c/tests.c dist/tests
dist/tests
dist/tests 1000000

link hosts/c/returns.c dist/returns
dist/returns
dist/returns 200000

link hosts/c/speed.c dist/speed
dist/speed

link hosts/c/growth.c dist/growth
dist/growth

link hosts/c/batch.c dist/batch
dist/batch < hosts/c/sales.txt > dist/sales.out
diff hosts/c/sales.expected dist/sales.out

# Each bad invoice is reported, and the good one after them is still printed.
status=0
dist/batch > dist/bad.out 2> dist/bad.err <<'END' || status=$?
sale harbor 2027-02-30 tools 1 100 net
sale harbor 2027-01-06 tools 1 99999999999999999999 net
sale harbor 2027-01-06 tools 1 100
sale harbor 2027-01-06 tools 2 9223372036854775807 net
sale harbor 2027-01-06 toys 1 100 net
sale harbor 2019-12-31 tools 1 100 net
sale moon 2027-01-06
sale uplands 2027-01-01 tools 1 1060 gross coats -1 500 net
END
test "$status" = 1
tail -n 5 hosts/c/sales.expected | diff - dist/bad.out
usage='expected sale|credit DISTRICT YYYY-MM-DD [PRODUCT QUANTITY CENTS net|gross]...'
head -n 1 dist/bad.err | grep -q "^line 1: .*isn't a valid Date"
tail -n +2 dist/bad.err > dist/bad.rest
diff - dist/bad.rest <<END
line 2: $usage
line 3: $usage
line 4: an amount doesn't fit in 64 bits of cents
line 5: there's no product 'toys'
line 6: the tax 'goods' has no rate on the sale date
line 7: there's no district 'moon'
END

# The README's example works as it's written.
awk '/^```/ { is_c = $0 == "```c"; next } is_c' README.md > dist/example.c
link dist/example.c dist/example
test "$(dist/example)" = "1000 + 60 tax"
