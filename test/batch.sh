#!/bin/sh
# Checks what the batch job prints and reports, and its status.
set -eu
. test/c/build.sh

job=$work/batch
link hosts/c/batch.c "$job"

# `run STATUS` gives the job its input, and expects that status.
run() {
  status=0
  "$job" > "$work/printed" 2> "$work/reported" || status=$?
  if test "$status" != "$1"; then
    echo "expected status $1, and got $status after:"
    cat "$work/reported"
    return 1
  fi
}

# Each of these compares its input with what the last run wrote.
expect_printed() { diff - "$work/printed"; }

# `expect_rows PATTERN` looks at just the rows of amounts whose titles match, without their padding.
expect_rows() {
  awk -v title="^($1)\$" '/^ .*[0-9]$/ && $1 ~ title { $1 = $1; print }' "$work/printed" > "$work/rows"
  diff - "$work/rows"
}

expect_titles() {
  sed -n 's/ in [a-z]* on .*//p' "$work/printed" > "$work/titles"
  diff - "$work/titles"
}

# A stopped call's reason has Stet's own words and a source position, so just its gist is compared.
expect_reported() {
  sed "s/^\(line [0-9]*\): .*isn't a valid Date.*/\1: $bad_date/" "$work/reported" > "$work/gist"
  diff - "$work/gist"
}

bad_date='(an impossible date)'
invoice='DISTRICT YYYY-MM-DD [PRODUCT QUANTITY CENTS net|gross [less CENTS]]...'
usage="expected sale|credit|returns $invoice"
returns_usage="expected returns $invoice [/ [LINE COUNT]...]..."
cut_short='cut short, with no newline at its end'
huge=6000000000000000000

# The samples print what's shown beside them.
for sample in sales returns; do
  run 0 < "hosts/c/$sample.txt"
  expect_printed < "hosts/c/$sample.expected"
done

# Each bad invoice is reported, and the good one after them is still printed.
run 1 <<'END'
sale harbor 2027-02-30 tools 1 100 net
sale harbor 2027-01-06 tools 1 99999999999999999999 net
sale harbor 2027-01-06 tools 1 100
sale harbor 2027-01-06 tools 2 9223372036854775807 net
sale harbor 2027-01-06 toys 1 100 net
sale harbor 2019-12-31 tools 1 100 net
sale moon 2027-01-06
sale uplands 2027-01-01 tools 1 1060 gross coats -1 500 net
END
tail -n 5 hosts/c/sales.expected | expect_printed
expect_reported <<END
line 1: $bad_date
line 2: $usage
line 3: $usage
line 4: an amount doesn't fit in 64 bits of cents
line 5: there's no product 'toys'
line 6: the tax 'goods' has no rate on the sale date
line 7: there's no district 'moon'
END

# A zero byte makes a line unreadable, whatever its kind, and the next line is still read.
printf 'returns uplands 2027-01-06\000\nsale uplands 2027-01-06\n' | run 1
echo 'total 0.00 0.00 0.00' | expect_rows '.*'
echo "line 1: $usage" | expect_reported

# Only `returns` can have a slash.
run 1 <<'END'
sale uplands 2027-01-06 tools 1 1000 net / 0 1
credit uplands 2027-01-06 tools 1 1000 net / 0 1
END
expect_printed < /dev/null
expect_reported <<END
line 1: $usage
line 2: $usage
END

# With no slash there's no note, and a slash with nothing after it is a return of nothing.
run 0 <<'END'
returns uplands 2027-01-06 tools 2 1000 net
returns uplands 2027-01-06 tools 2 1000 net / / 0 1
END
expect_rows total <<'END'
total 20.00 1.20 21.20
total 20.00 1.20 21.20
total 20.00 1.20 21.20
total 0.00 0.00 0.00
total -10.00 -0.60 -10.60
total 10.00 0.60 10.60
END
expect_titles <<'END'
Sale
What still stands of the sale
Sale
Return 1 of the sale
Return 2 of the sale
What still stands of the sale
END

# A refused return is reported and doesn't count, and the returns after it are still credited. A line
# that can't be read prints nothing.
run 1 <<END
returns uplands 2027-01-06 tools 1 5000 net coats -3 1005 net / 1 -1 / 1 1 / 1 -3 / 0 1 2 1 / -1 1 / 0 1 1 -2
returns uplands 2027-01-06 tools 1 5000 net / 0 1 / 0
returns uplands 2027-01-06 tools 1 5000 net / 0 / 1
returns uplands 2027-02-30 tools 1 5000 net / 0 1
returns uplands 2027-01-06 bread $huge 1 net bread -$huge 1 net bread $huge 1 net / 0 $huge 2 $huge / 1 -$huge
END
expect_rows total <<'END'
total 19.85 1.19 21.04
total 10.05 0.60 10.65
total -29.90 -1.79 -31.69
total 0.00 0.00 0.00
total 60000000000000000.00 0.00 60000000000000000.00
total 60000000000000000.00 0.00 60000000000000000.00
END
expect_reported <<END
line 1: Return 2: a count has the opposite sign to the quantity of line 1
line 1: Return 3: more would have come back than line 1 holds
line 1: Return 4: the sale has no line 2
line 1: Return 5: the sale has no line -1
line 2: $returns_usage
line 3: $returns_usage
line 4: $bad_date
line 5: Return 1: an amount doesn't fit in 64 bits of cents
line 5: What still stands: an amount doesn't fit in 64 bits of cents
END

# A discount may follow any line, and needs one number that's no more than the line's price.
run 1 <<END
sale uplands 2027-01-06 tools 1 5000 net coats -3 1005 net less 100 tools 2 250 gross less 500
credit uplands 2027-01-06 bread 2 $huge net less 4000000000000000001
returns harbor 2027-01-06 tools 4 1999 net less 1000 / 0 1 / 0 2
sale uplands 2027-01-06 tools 1 5000 net tools 2 250 net less 501
returns uplands 2027-01-06 tools 2 250 net less -1 / 0 1
sale uplands 2027-01-06 tools 2 250 net less
sale uplands 2027-01-06 tools 2 250 net less 1 less 1
returns uplands 2027-01-06 tools 2 250 net less / 0 1
refund uplands 2027-01-06
END
expect_rows '.*' <<'END'
tools 50.00 3.00 53.00
coats -29.15 -1.75 -30.90
tools 0.00 0.00 0.00
total 20.85 1.25 22.10
bread -79999999999999999.99 -7999999999999800.00 -87999999999999799.99
total -79999999999999999.99 -7999999999999800.00 -87999999999999799.99
tools 69.96 4.20 5.56 0.30 80.02
total 69.96 4.20 5.56 0.30 80.02
tools -17.49 -1.05 -1.39 -0.08 -20.01
total -17.49 -1.05 -1.39 -0.08 -20.01
tools -34.98 -2.10 -2.78 -0.14 -40.00
total -34.98 -2.10 -2.78 -0.14 -40.00
tools 17.49 1.05 1.39 0.08 20.01
total 17.49 1.05 1.39 0.08 20.01
END
expect_reported <<END
line 4: the discount on line 1 is negative or more than the line's price
line 5: the discount on line 0 is negative or more than the line's price
line 6: $usage
line 7: $usage
line 8: $returns_usage
line 9: $usage
END

# Wherever its input is cut, the job prints just what the whole lines give, and reports the rest.
{
  cat hosts/c/sales.txt hosts/c/returns.txt
  printf '\n \tcredit uplands 2027-01-06 coats 3 12000 net less 3000 \r\n \t\r\n'
  echo 'returns uplands 2027-01-06 tools 30 1999 gross less 100 / 0 12 / 0 10'
} > "$work/whole"

check_cut() {
  head -c "$1" "$work/whole" > "$work/cut"
  count=$(($(wc -l < "$work/cut")))
  head -n "$count" "$work/whole" | "$job" > "$work/expected" || return 1
  if tail -n +$((count + 1)) "$work/cut" | grep -q '[^[:space:]]'; then
    run 1 < "$work/cut" && echo "line $((count + 1)): $cut_short" | expect_reported
  else
    run 0 < "$work/cut" && expect_reported < /dev/null
  fi && expect_printed < "$work/expected"
}

for size in $(seq 0 $(wc -c < "$work/whole")); do
  check_cut "$size" || { echo "The input was cut after $size bytes."; exit 1; }
done

# A last line with no newline may have lost its end, so it's reported and nothing of it is printed.
first='sale uplands 2027-01-06 tools 1 1000 net'
cat > "$work/first" <<'END'
Sale in uplands on 2027-01-06
                 net     realm     gross
  tools        10.00      0.60     10.60
  total        10.00      0.60     10.60
END
for last in 'sale harbor 2027-01-06 coats 3 12000 net less 30' 'returns harbor 2027-01-06 tools 30 1999 net / 0 1'; do
  for end in '' '\r'; do
    printf "$first\n$last$end" | run 1
    expect_printed < "$work/first"
    echo "line 2: $cut_short" | expect_reported
  done
done

# One that's only blanks is ignored, as is an empty input.
printf "$first\r\n  " | run 0
expect_printed < "$work/first"
expect_reported < /dev/null
run 0 < /dev/null
expect_printed < /dev/null
expect_reported < /dev/null

# `credit` and `returns` go by the current tables, as README.md warns.
tools='uplands 2027-01-06 tools 1 50000 net'
echo "sale $tools" | run 0
echo 'total 500.00 30.00 530.00' | expect_rows total

mkdir -p "$work/corrected"
cp hosts/c/batch.c "$work/corrected"
sed 's/millionths = 60000/millionths = 65000/' hosts/c/districts.h > "$work/corrected/districts.h"
job=$work/corrected/batch
link "$work/corrected/batch.c" "$job"
run 0 <<END
credit $tools
returns $tools / 0 1
END
expect_rows total <<'END'
total -500.00 -32.50 -532.50
total 500.00 32.50 532.50
total -500.00 -32.50 -532.50
total 0.00 0.00 0.00
END
