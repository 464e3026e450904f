#!/bin/sh
# Runs eight large deals through the built program, $PROGRAM:
# - five of ten years and 20,000 titles, several times the size of the largest real packages, which
#   between them have departures, mergers, cancellations, notices, transfers and new prices
# - two with the longest term and the largest fee that can be written
# - one whose charges come to the most that can be added up.
set -eu

# Prints a deal as JSON. The argument is awk code that describes it by calling these functions.
deal() {
  awk '
    function field(name, value) { return "\"" name "\": " value }
    function text(value) { return "\"" value "\"" }
    function object(fields) { return "{" fields "}" }
    function also(name, value) { return value == "" ? "" : ", " field(name, value) }
    function add(list, fields) { items[++size] = object(fields); list_of[size] = list }

    function print_list(list,  at, listed) {
      printf "%s", field(list, "[")
      for (at = 1; at <= size; at++)
        if (list_of[at] == list) printf "%s%s", (listed++ ? "," : ""), items[at]
      printf "]"
    }

    # Each year gets the field that `term` names, if there is one.
    function years(first, last, term, value,  year) {
      for (year = first; year <= last; year++) add("years", field("year", year) also(term, value))
    }

    # Their ids are t0, t1 and so on.
    function titles(count, price, status,  at) {
      for (at = 0; at < count; at++)
        add("titles", field("id", text("t" at)) also("name", text("Title " at)) \
          also("price", price) also("status", text(status)))
    }

    function event(from, title, change, announced) {
      add("events", field("from", text(from)) also("title", text("t" title)) \
        also("change", change) (announced ? also("announced", text(announced)) : ""))
    }

    function merged_into(title) { return object(field("merged_into", text("t" title))) }
    function repriced_to(price) { return object(field("repriced_to", price)) }

    function cancel(year, title) {
      add("wishes", field("year", year) also("drop", "[" text("t" title) "]"))
    }

    BEGIN {
      '"$1"'
      printf "{%s, \"contract\": {", field("as_of", text(as_of))
      print_list("years"); printf "}, "
      print_list("titles"); printf ", "
      print_list("events"); printf ", "
      print_list("wishes"); print "}"
    }'
}

# 1. Of every four titles, one is withdrawn, one merges into the next, and the last is canceled.
shrinking_package='
  years(2025, 2034, "allowance", object(field("percent", 25)))
  titles(20000, 100, "subscribed")
  for (t = 0; t < 20000; t += 4) {
    event("2026-07", t, text("withdrawn"))
    event("2027-10", t + 1, merged_into(t + 2))
    cancel(2028, t + 3)
  }'

deal "$shrinking_package"'
  as_of = "2030-12"
' > wide.json

"$PROGRAM" wide.json > out
grep -qxF 'Future fees: 2,000,000.00' out
grep -qxF 'Total credits: 375,000.00' out
[ "$(grep -c 'granted, using 100.00' out)" = 5000 ]
"$PROGRAM" --json wide.json > out
grep -qF '"future_fees": 2000000.00' out

# 2. That package long after its end, if each title that we cancel is known to be leaving that year.
deal '
  as_of = "9999-12"
  for (t = 3; t < 20000; t += 4) event("2028-07", t, text("withdrawn"), "2027-09")
'"$shrinking_package" > ended.json

"$PROGRAM" ended.json > out
[ "$(grep -c 'is leaving from 2028-07' out)" = 5000 ]
[ "$(grep -c 'package ended' out)" = 5000 ]
grep -qxF 'Total credits: 625,000.00' out

# 3. The same, if they leave by merging into t0, which was withdrawn in 2026.
deal '
  as_of = "9999-12"
  for (t = 3; t < 20000; t += 4) event("2028-07", t, merged_into(0), "2027-09")
'"$shrinking_package" > merging.json

"$PROGRAM" merging.json > out
[ "$(grep -c 'is leaving from 2028-07' out)" = 5000 ]
[ "$(grep -c '^2028-07 .* merged into t0 ' out)" = 5000 ]
grep -qxF 'Total credits: 625,000.00' out

# 4. Every title transfers in, and the cap has room for half of each year's.
deal '
  as_of = "2030-12"
  years(2025, 2034, "transfer_cap", object(field("amount", 100000)))
  titles(20000, 100, "elsewhere")
  for (t = 0; t < 20000; t++) event((2025 + t % 10) "-07", t, text("transferred_in"))
' > transfers.json

"$PROGRAM" transfers.json > out
[ "$(grep -c 'not joined: over the cap by 100.00' out)" = 10000 ]
grep -qxF 'Total charges: 500,000.00, of which 200,000.00 is in the future fees' out
grep -qxF 'Future fees: 3,200,000.00' out

# 5. Every title is repriced twice: down to 80, and later up to 90.
deal '
  as_of = "2030-12"
  years(2025, 2034, "minimum_spend", 2000000)
  titles(20000, 100, "subscribed")
  for (t = 0; t < 20000; t++) {
    event("2026-01", t, repriced_to(80))
    event("2032-01", t, repriced_to(90))
  }
' > new_prices.json

"$PROGRAM" new_prices.json > out
grep -qxF 'Future fees: 6,400,000.00' out
grep -qxF 'Total credits: 0.00' out

# 6. The longest term, with the dearest title. Its price is text, since awk may round a number.
longest_term='
  as_of = "0001-01"
  years(1, 9999)
  titles(1, "1000000000000", "subscribed")'

deal "$longest_term" > long.json

"$PROGRAM" long.json > out
grep -qxF 'Future fees: 9,998,000,000,000,000.00' out
tail -n 1 out | grep -q ' 1-9999$'

# 7. That term, if the title's price falls by 1 in every tenth year.
deal "$longest_term"'
  for (cut = 1; cut <= 999; cut++)
    event(sprintf("%04d-01", 10 * cut), 0, repriced_to(sprintf("999999999%03d", 1000 - cut)))
' > falling.json

"$PROGRAM" falling.json > out
grep -qxF 'Future fees: 9,997,999,995,005,000.00' out

# 8. The dearest title joins and leaves so many times, and is charged for half a year each time.
revolving_deal() {
  deal '
    as_of = "2025-01"
    years(2025, 2025)
    titles(1, "1000000000000", "elsewhere")
    for (turn = 0; turn < '"$1"'; turn++) {
      event("2025-07", 0, text("transferred_in"))
      event("2025-07", 0, text("withdrawn"))
    }'
}

revolving_deal 184467 | "$PROGRAM" > out
grep -qxF 'Future fees: 92,233,500,000,000,000.00' out
grep -qxF 'Total credits: 92,233,500,000,000,000.00' out

code=0
revolving_deal 184468 | "$PROGRAM" > out 2> err || code=$?
[ "$code" = 1 ]
grep -qF 'too large to add up' err
