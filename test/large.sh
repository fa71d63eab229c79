#!/bin/sh
# Runs the built program, $PROGRAM, on logs far larger and more tangled than a real site's.
set -eu
. "$(dirname "$0")/helpers.sh"

# The date of day n. It knows no leap years, and there are none from 2097 to 2103.
calendar='
function date(n,  month) {
  split("31 28 31 30 31 30 31 31 30 31 30 31", lengths)
  year = 2097 + int(n / 365)
  n %= 365
  for (month = 1; n >= lengths[month]; month++) n -= lengths[month]
  return sprintf("%d-%02d-%02d", year, month, n + 1)
}'

# Checks the log, and then the exit code and the report's first line.
expect_report() {
  expect_exit "$2" "$PROGRAM" "$1"
  [ "$(head -n 1 out)" = "$3" ] || { echo "$1: got $(head -n 1 out)"; exit 1; }
}

# A million lines: 300 piles for seven years.
awk "$calendar"' BEGIN {
  for (day = 0; day < 2555; day++) {
    today = date(day)
    for (pile = 0; pile < 300; pile++) {
      if (day == 0) print today, "start", pile
      print today, "temp", pile, 60
      if (day % (pile % 2 ? 3 : 4) == 0) print today, "turn", pile
    }
  }
}' > wide.log
expect_report wide.log 1 'Passing at the end of 2103-12-31: 150 of 300 piles'

# The same, with every turning entered twice. Each repeat counts, and gets a warning.
awk '{ print } $2 == "turn" { print }' wide.log > repeated.log
expect_report repeated.log 0 'Passing at the end of 2103-12-31: 300 of 300 piles'
[ "$(grep -c 'counted again' err)" = "$(grep -c turn wide.log)" ]

# A pile that's split and merged every day has 2^2555 histories. One of them is never turned.
awk "$calendar"' BEGIN {
  print date(0), "start A"
  for (day = 0; day < 2555; day++) {
    today = date(day)
    print today, "split A into B C"
    print today, "turn", day % 2 ? "B" : "C"
    print today, "merge B C into A"
    print today, "temp A 60"
  }
}' > tangled.log
expect_report tangled.log 1 'Passing at the end of 2103-12-31: 0 of 1 pile'
grep -q 'only 0 of 5 turnings' out

# Each day's fresh material is seeded from an older pile, so each of 20 piles holds about 2,500
# batches in the end.
awk "$calendar"' BEGIN {
  for (pile = 0; pile < 20; pile++) print date(0), "start", pile
  for (day = 0; day < 2555; day++) {
    today = date(day)
    if (day < 2540) {
      print today, "start fresh"
      print today, "split", (day + 19) % 20, "into", (day + 19) % 20, "seed"
      print today, "merge", day % 20, "fresh seed into", day % 20
    }
    for (pile = 0; pile < 20; pile++) {
      print today, "temp", pile, 60
      if (day % 3 == 0) print today, "turn", pile
    }
  }
}' > seeded.log
expect_report seeded.log 0 'Passing at the end of 2103-12-31: 20 of 20 piles'

# A million lines: 20 piles are started each day. When their fifteen days are over, one is discarded
# and the rest are shipped, but one of those leaves a day too soon and is recalled.
awk "$calendar"' BEGIN {
  for (day = 0; day < 2555; day++) {
    today = date(day)
    for (age = 0; age <= 15; age++) {
      if (age > day || day - age >= 2540) continue
      for (n = 0; n < 20; n++) {
        pile = (day - age) "-" n
        if (age == 0) print today, "start", pile
        if (age < 15) print today, "temp", pile, 60
        if (age < 5) print today, "turn", pile
        if (age == 14 && n == 0) print today, "ship", pile, "as early" pile
        if (age == 15 && n == 0) print today, "recall early" pile, "into", pile
        if (age == 15) print today, n == 1 ? "discard " pile : "ship " pile " as T" pile
      }
    }
  }
}' > sold.log
expect_report sold.log 0 'Passing at the end of 2103-12-31: 0 of 0 piles'
[ "$(grep -c ': PASS, ' out)" = $((2540 * 19)) ]
[ "$(grep -c ': FAIL, .*, recalled into' out)" = 2540 ]

expect_exit 0 "$PROGRAM" --load T2539-0 sold.log
grep -q 'qualified 2103-12-16 to 2103-12-30' out
expect_exit 1 "$PROGRAM" --load early2539-0 sold.log
grep -q 'only 14 of 15 days' out

# Checks that --as-of gives the report, warnings and exit code of the log when it's trimmed by hand.
expect_as_trimmed() {
  awk -v date="$2" '$1 <= date' "$1" > trimmed.log
  expect_exit "$3" "$PROGRAM" trimmed.log
  mv out trimmed.out
  mv err trimmed.err
  expect_exit "$3" "$PROGRAM" --as-of "$2" "$1"
  cmp out trimmed.out
  cmp err trimmed.err
}

expect_as_trimmed repeated.log 2097-03-31 0

# The last load that left too soon is still away.
expect_as_trimmed sold.log 2103-12-30 1
grep -qx 'Shipped without passing: early2539-0' out
