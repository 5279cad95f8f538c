#!/bin/sh
# Builds the library for C, and runs the C programs that call it. It runs in the package's folder.
set -eu

. test/c/build.sh

run_tests sales returns stops million_lines

link hosts/c/batch.c dist/batch
dist/batch < hosts/c/sales.txt > dist/sales.out
diff hosts/c/sales.expected dist/sales.out

# Each bad invoice is reported, and the good one after them is still printed.
status=0
dist/batch > dist/bad.out 2> dist/bad.err <<'END' || status=$?
sale harbor 2027-02-30 tools 1 100 net
sale harbor 2027-01-06 tools 1 99999999999999999999 net
sale harbor 2027-01-06 tools 1 100
sale harbor 2027-01-06 tools 2 9223372036854775807 net
sale harbor 2027-01-06 toys 1 100 net
sale harbor 2019-12-31 tools 1 100 net
sale moon 2027-01-06
sale uplands 2027-01-01 tools 1 1060 gross coats -1 500 net
END
test "$status" = 1
tail -n 5 hosts/c/sales.expected | diff - dist/bad.out
usage='expected sale|credit|returns DISTRICT YYYY-MM-DD [PRODUCT QUANTITY CENTS net|gross [less CENTS]]...'
head -n 1 dist/bad.err | grep -q "^line 1: .*isn't a valid Date"
tail -n +2 dist/bad.err > dist/bad.rest
diff - dist/bad.rest <<END
line 2: $usage
line 3: $usage
line 4: an amount doesn't fit in 64 bits of cents
line 5: there's no product 'toys'
line 6: the tax 'goods' has no rate on the sale date
line 7: there's no district 'moon'
END

dist/batch < hosts/c/returns.txt > dist/returns.out
diff hosts/c/returns.expected dist/returns.out

# A refused return is reported and doesn't count, and the returns after it are still credited. A line
# that can't be read prints nothing.
status=0
huge=6000000000000000000
dist/batch > dist/bad.out 2> dist/bad.err <<END || status=$?
returns uplands 2027-01-06 tools 1 5000 net coats -3 1005 net / 1 -1 / 1 1 / 1 -3 / 0 1 2 1 / -1 1 / 0 1 1 -2
returns uplands 2027-01-06 tools 1 5000 net / 0 1 / 0
returns uplands 2027-01-06 tools 1 5000 net / 0 / 1
returns uplands 2027-02-30 tools 1 5000 net / 0 1
returns uplands 2027-01-06 bread $huge 1 net bread -$huge 1 net bread $huge 1 net / 0 $huge 2 $huge / 1 -$huge
END
test "$status" = 1
awk '$1 == "total" { $1 = $1; print }' dist/bad.out > dist/bad.totals
diff - dist/bad.totals <<'END'
total 19.85 1.19 21.04
total 10.05 0.60 10.65
total -29.90 -1.79 -31.69
total 0.00 0.00 0.00
total 60000000000000000.00 0.00 60000000000000000.00
total 60000000000000000.00 0.00 60000000000000000.00
END
returns_usage='expected returns DISTRICT YYYY-MM-DD [PRODUCT QUANTITY CENTS net|gross [less CENTS]]... [/ [LINE COUNT]...]...'
grep -q "^line 4: .*isn't a valid Date" dist/bad.err
grep -v '^line 4: ' dist/bad.err > dist/bad.rest
diff - dist/bad.rest <<END
line 1: Return 2: a count has the opposite sign to the quantity of line 1
line 1: Return 3: more would have come back than line 1 holds
line 1: Return 4: the sale has no line 2
line 1: Return 5: the sale has no line -1
line 2: $returns_usage
line 3: $returns_usage
line 5: Return 1: an amount doesn't fit in 64 bits of cents
line 5: What still stands: an amount doesn't fit in 64 bits of cents
END

# A discount may follow any line, and needs one number that's no more than the line's price.
status=0
dist/batch > dist/less.out 2> dist/less.err <<END || status=$?
sale uplands 2027-01-06 tools 1 5000 net coats -3 1005 net less 100 tools 2 250 gross less 500
credit uplands 2027-01-06 bread 2 $huge net less 4000000000000000001
returns harbor 2027-01-06 tools 4 1999 net less 1000 / 0 1 / 0 2
sale uplands 2027-01-06 tools 1 5000 net tools 2 250 net less 501
returns uplands 2027-01-06 tools 2 250 net less -1 / 0 1
sale uplands 2027-01-06 tools 2 250 net less
sale uplands 2027-01-06 tools 2 250 net less 1 less 1
returns uplands 2027-01-06 tools 2 250 net less / 0 1
refund uplands 2027-01-06
END
test "$status" = 1
awk '/^ .*[0-9]$/ { $1 = $1; print }' dist/less.out > dist/less.rows
diff - dist/less.rows <<'END'
tools 50.00 3.00 53.00
coats -29.15 -1.75 -30.90
tools 0.00 0.00 0.00
total 20.85 1.25 22.10
bread -79999999999999999.99 -7999999999999800.00 -87999999999999799.99
total -79999999999999999.99 -7999999999999800.00 -87999999999999799.99
tools 69.96 4.20 5.56 0.30 80.02
total 69.96 4.20 5.56 0.30 80.02
tools -17.49 -1.05 -1.39 -0.08 -20.01
total -17.49 -1.05 -1.39 -0.08 -20.01
tools -34.98 -2.10 -2.78 -0.14 -40.00
total -34.98 -2.10 -2.78 -0.14 -40.00
tools 17.49 1.05 1.39 0.08 20.01
total 17.49 1.05 1.39 0.08 20.01
END
diff - dist/less.err <<END
line 4: the discount on line 1 is negative or more than the line's price
line 5: the discount on line 0 is negative or more than the line's price
line 6: $usage
line 7: $usage
line 8: $returns_usage
line 9: $usage
END

# Wherever its input is cut, the job prints just what the whole lines give, and reports the rest.
cut_short='cut short, with no newline at its end'
{
  cat hosts/c/sales.txt hosts/c/returns.txt
  printf '\n \tcredit uplands 2027-01-06 coats 3 12000 net less 3000 \r\n \t\r\n'
  echo 'returns uplands 2027-01-06 tools 30 1999 gross less 100 / 0 12 / 0 10'
} > dist/whole.txt
for size in $(seq 0 $(wc -c < dist/whole.txt)); do
  head -c "$size" dist/whole.txt > dist/cut.txt
  count=$(wc -l < dist/cut.txt)
  head -n $((count)) dist/whole.txt | dist/batch > dist/cut.expected
  if tail -n +$((count + 1)) dist/cut.txt | grep -q '[^[:space:]]'; then
    expected="1 line $((count + 1)): $cut_short"
  else
    expected='0 '
  fi

  status=0
  dist/batch < dist/cut.txt > dist/cut.out 2> dist/cut.err || status=$?
  if ! diff dist/cut.expected dist/cut.out || test "$status $(cat dist/cut.err)" != "$expected"; then
    echo "cut after $size bytes: expected '$expected', and got '$status $(cat dist/cut.err)'"
    exit 1
  fi
done

# A last line with no newline may have lost its end, so it's reported and nothing of it is printed.
first='sale uplands 2027-01-06 tools 1 1000 net'
cat > dist/first.out <<'END'
Sale in uplands on 2027-01-06
                 net     realm     gross
  tools        10.00      0.60     10.60
  total        10.00      0.60     10.60
END
for last in 'sale harbor 2027-01-06 coats 3 12000 net less 30' 'returns harbor 2027-01-06 tools 30 1999 net / 0 1'; do
  for end in '' '\r'; do
    status=0
    printf "$first\n$last$end" | dist/batch > dist/cut.out 2> dist/cut.err || status=$?
    diff dist/first.out dist/cut.out
    echo "line 2: $cut_short" | diff - dist/cut.err
    test "$status" = 1
  done
done

# One that's only blanks is ignored.
printf "$first\r\n  " | dist/batch > dist/cut.out 2>&1
diff dist/first.out dist/cut.out
dist/batch < /dev/null > dist/cut.out 2>&1
diff /dev/null dist/cut.out

# `credit` and `returns` go by the current tables, as the README warns. These tools sold for 530.00.
mkdir -p dist/corrected
cp hosts/c/batch.c dist/corrected
sed 's/millionths = 60000/millionths = 65000/' hosts/c/districts.h > dist/corrected/districts.h
link dist/corrected/batch.c dist/corrected/batch
tools='uplands 2027-01-06 tools 1 50000 net'
{
  echo "sale $tools" | dist/batch
  printf '%s\n' "credit $tools" "returns $tools / 0 1" | dist/corrected/batch
} > dist/corrected.out
test "$(awk '$1 == "total" { print $NF }' dist/corrected.out | paste -s -d ' ' -)" = '530.00 -532.50 532.50 -532.50 0.00'

# The README's examples work as they're written.
run_example() {
  awk -v n="$1" '/^```/ { is_c = $0 == "```c" && ++seen == n; next } is_c' README.md > dist/example.c
  link dist/example.c dist/example
  dist/example > dist/example.out
}

run_example 1
test "$(cat dist/example.out)" = "1000 + 60 tax"

run_example 2
diff - dist/example.out <<'END'
sale: 6860, of which the port has 26
note: -2287, of which the port has -9
note: -2286, of which the port has -8
stands: 2287, of which the port has 9
rest: -2287, of which the port has -9
END

run_example 3
test "$(cat dist/example.out)" = "33000, and the shire has 0"
