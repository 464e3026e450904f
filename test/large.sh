#!/bin/sh
# Runs a ten-year deal of 20,000 titles, several times the size of the largest real packages, and a
# deal with the longest term and the largest fees that can be written.
set -eu

# Of every four titles, one is withdrawn, one merges into the next, and the last is canceled.
awk -v count=20000 'BEGIN {
  printf "{\"as_of\": \"2030-12\", \"contract\": {\"years\": ["
  for (year = 2025; year < 2035; year++)
    printf "%s{\"year\": %d, \"allowance\": {\"percent\": 25}}", (year > 2025 ? "," : ""), year
  printf "]}, \"titles\": ["
  for (i = 0; i < count; i++)
    printf "%s{\"id\": \"t%d\", \"name\": \"Title %d\", \"price\": 100}", (i ? "," : ""), i, i
  printf "], \"events\": ["
  for (i = 0; i < count; i += 4) {
    printf "%s{\"from\": \"2026-07\", \"title\": \"t%d\", \"change\": \"withdrawn\"},", (i ? "," : ""), i
    printf "{\"from\": \"2027-10\", \"title\": \"t%d\", \"change\": {\"merged_into\": \"t%d\"}}", i + 1, i + 2
  }
  printf "], \"wishes\": ["
  for (i = 3; i < count; i += 4) printf "%s{\"year\": 2028, \"drop\": [\"t%d\"]}", (i > 3 ? "," : ""), i
  print "]}"
}' > wide.json

"$PROGRAM" wide.json > out
grep -qxF 'Future fees: 2,000,000.00' out
grep -qxF 'Total credits: 375,000.00' out
[ "$(grep -c 'granted, using 100.00' out)" = 5000 ]
"$PROGRAM" --json wide.json > out
grep -qF '"future_fees": 2000000.00' out

# The same deal, long after its end. Each canceled title is now known to be leaving that year.
awk 'BEGIN {
  for (i = 3; i < 20000; i += 4)
    printf "{\"from\": \"2028-07\", \"announced\": \"2027-09\", \"title\": \"t%d\", \"change\": \"withdrawn\"},", i
}' > notices
{
  sed 's/2030-12/9999-12/; s/"events": \[.*/"events": [/' wide.json
  cat notices
  sed 's/.*"events": \[//' wide.json
} > ended.json

"$PROGRAM" ended.json > out
[ "$(grep -c 'is leaving from 2028-07' out)" = 5000 ]
[ "$(grep -c 'package ended' out)" = 5000 ]
grep -qxF 'Total credits: 625,000.00' out

# Those titles now leave by merging into t0, which was withdrawn in 2026.
sed 's/\("2027-09", "title": "t[0-9]*", "change": \)"withdrawn"/\1{"merged_into": "t0"}/g' ended.json > merging.json

"$PROGRAM" merging.json > out
[ "$(grep -c 'is leaving from 2028-07' out)" = 5000 ]
[ "$(grep -c '^2028-07 .* merged into t0 ' out)" = 5000 ]
grep -qxF 'Total credits: 625,000.00' out

awk 'BEGIN {
  printf "{\"as_of\": \"0001-01\", \"contract\": {\"years\": [{\"year\": 1}"
  for (year = 2; year <= 9999; year++) printf ",{\"year\": %d}", year
  print "]}, \"titles\": [{\"id\": \"a\", \"name\": \"A\", \"price\": 1000000000000}]}"
}' > long.json

"$PROGRAM" long.json > out
grep -qxF 'Future fees: 9,998,000,000,000,000.00' out
tail -n 1 out | grep -q ' 1-9999$'

# Ten years in which 20,000 titles transfer in, and the cap has room for half of each year's.
awk 'BEGIN {
  printf "{\"as_of\": \"2030-12\", \"contract\": {\"years\": ["
  for (year = 2025; year < 2035; year++)
    printf "%s{\"year\": %d, \"transfer_cap\": {\"amount\": 100000}}", (year > 2025 ? "," : ""), year
  printf "]}, \"titles\": ["
  for (i = 0; i < 20000; i++)
    printf "%s{\"id\": \"t%d\", \"name\": \"T\", \"price\": 100, \"status\": \"elsewhere\"}", (i ? "," : ""), i
  printf "], \"events\": ["
  for (i = 0; i < 20000; i++)
    printf "%s{\"from\": \"%d-07\", \"title\": \"t%d\", \"change\": \"transferred_in\"}", (i ? "," : ""), 2025 + i % 10, i
  print "]}"
}' > transfers.json

"$PROGRAM" transfers.json > out
[ "$(grep -c 'not joined: over the cap by 100.00' out)" = 10000 ]
grep -qxF 'Total charges: 500,000.00, of which 200,000.00 is in the future fees' out
grep -qxF 'Future fees: 3,200,000.00' out

# Ten years in which each of 20,000 titles is repriced twice: down to 80, and later up to 90.
awk 'BEGIN {
  printf "{\"as_of\": \"2030-12\", \"contract\": {\"years\": ["
  for (year = 2025; year < 2035; year++)
    printf "%s{\"year\": %d, \"minimum_spend\": 2000000}", (year > 2025 ? "," : ""), year
  printf "]}, \"titles\": ["
  for (i = 0; i < 20000; i++)
    printf "%s{\"id\": \"t%d\", \"name\": \"T\", \"price\": 100}", (i ? "," : ""), i
  printf "], \"events\": ["
  for (i = 0; i < 20000; i++) {
    printf "%s{\"from\": \"2026-01\", \"title\": \"t%d\", \"change\": {\"repriced_to\": 80}},", (i ? "," : ""), i
    printf "{\"from\": \"2032-01\", \"title\": \"t%d\", \"change\": {\"repriced_to\": 90}}", i
  }
  print "]}"
}' > new_prices.json

"$PROGRAM" new_prices.json > out
grep -qxF 'Future fees: 6,400,000.00' out
grep -qxF 'Total credits: 0.00' out

# The longest term, in which the dearest title's price falls by 1 in every tenth year.
{
  sed 's/}$/, "events": [/' long.json
  awk 'BEGIN {
    for (i = 1; i <= 999; i++)
      printf "%s{\"from\": \"%04d-01\", \"title\": \"a\", \"change\": {\"repriced_to\": 999999999%03d}}", (i > 1 ? "," : ""), 10 * i, 1000 - i
    print "]}"
  }'
} > falling.json

"$PROGRAM" falling.json > out
grep -qxF 'Future fees: 9,997,999,995,005,000.00' out

# The dearest title joins and leaves so many times, and is charged for half a year each time.
revolving_deal() {
  awk -v count="$1" 'BEGIN {
    printf "{\"as_of\": \"2025-01\", \"contract\": {\"years\": [{\"year\": 2025}]}, \"titles\": ["
    printf "{\"id\": \"a\", \"name\": \"A\", \"price\": 1000000000000, \"status\": \"elsewhere\"}], \"events\": ["
    for (i = 0; i < count; i++) {
      printf "%s{\"from\": \"2025-07\", \"title\": \"a\", \"change\": \"transferred_in\"},", (i ? "," : "")
      printf "{\"from\": \"2025-07\", \"title\": \"a\", \"change\": \"withdrawn\"}"
    }
    print "]}"
  }'
}

revolving_deal 184467 | "$PROGRAM" > out
grep -qxF 'Future fees: 92,233,500,000,000,000.00' out
grep -qxF 'Total credits: 92,233,500,000,000,000.00' out

code=0
revolving_deal 184468 | "$PROGRAM" > out 2> err || code=$?
[ "$code" = 1 ]
grep -qF 'too large to add up' err
