#!/bin/sh
# Runs the built program on a large log, and on one sale that never ends.
set -eu

awk 'BEGIN {
  print "sku,name,grams"
  for (sku = 0; sku < 20000; sku++) print sku ",Product " sku "," 200 + sku * 397 % 2300
}' > catalog.csv

# Runs an awk program that prints a log by calling `row`. Each row is `step` tenths of a second after
# the last, and is for the sale `sale` on the lane `lane`. `shift` changes the scale's weight.
log_of() {
  program=$1
  shift
  awk "$@" '
    function row(event, sku, grams, code) {
      printf "2027-01-%02dT%02d:%02d:%02d.%d+11:00,%d,%d,%s,%s,%s,%s\n", 1 + now / 864000,
        now / 36000 % 24, now / 600 % 60, now / 10 % 60, now % 10, lane, sale, event, sku, grams, code
      now += step
    }
    function shift(grams) { row("reading", "", load += grams) }
    BEGIN { print "time,lane,sale,event,sku,grams,code"; lane = sale = 1; step = 10 }
  '"$program"
}

# Prints $1 sales of $2 items each, with ten readings for each item. Product 7 weighs 20% more than
# is listed, and lane 5 reads 8% heavy. Every tenth item is lifted, which raises an alert.
store() {
  log_of '
    function bounce(grams) {
      load += grams
      for (tick = 0; tick < 10; tick++) {
        row("reading", "", int(load * (lane == 5 ? 1.08 : 1)) + (tick < 2 ? 90 : tick % 3))
      }
    }
    BEGIN {
      step = 1
      for (sale = 0; sale < sales; sale++) {
        lane = sale % 12 + 1
        load = 0
        for (item = 1; item <= items; item++) {
          sku = item == 2 ? 7 : (sale * 31 + item * 7919) % 20000
          grams = (200 + sku * 397 % 2300) * (sku == 7 ? 1.2 : 1)
          row("scan", sku, "")
          bounce(grams)
          if (item % 10 == 0) { bounce(-grams); row("alert"); row("override"); bounce(grams) }
          if (item % 30 == 0) bounce(-load)
        }
      }
    }' -v sales="$1" -v items="$2"
}

expect_line() {
  grep -qF -- "$1" out || { echo "expected '$1', but got:"; head -20 out; exit 1; }
}

store 8000 10 > log.csv
"$PROGRAM" catalog.csv log.csv > out
expect_line '8,000 sales on 12 lanes raised 8,000 alerts, with 8,000 false alarms.'
expect_line 'Product 7 (sku 7) is listed at 679 g, but weighs about 81'
expect_line 'Lane 5 reads 8.0% heavy'
[ "$(grep -c '^Lane ' out)" = 1 ]
[ "$(grep -c 'lifted and put back: ' out)" = 8000 ]

store 1 50000 | "$PROGRAM" catalog.csv - --summary > out
expect_line '1 sale on 1 lane raised 5,000 alerts'

# One sale of 30 things, which are lifted and put back in three loads 2,000 times. Then 20,000 more
# items are each packed into a bag, and every 30 bags go to the trolley.
log_of '
  function buy(sku) { row("scan", sku, ""); shift(weight[sku] = 200 + sku * 397 % 2300) }
  BEGIN {
    for (sku = 0; sku < 30; sku++) { buy(sku); third[sku % 3] += weight[sku] }
    for (round = 0; round < 2000; round++) {
      shift(-load)
      for (part = 0; part < 3; part++) shift(third[part])
      row("alert"); row("override")
    }
    for (item = 1; item <= 20000; item++) {
      buy(0); shift(-200); shift(330); row("alert"); row("override")
      if (item % 30 == 0) shift(-load)
    }
  }' > log.csv
"$PROGRAM" catalog.csv log.csv > out
[ "$(grep -c 'lifted and put back: put back Product' out)" = 2000 ]
[ "$(grep -c "own bag: put down the shopper's own bag, and put back Product" out)" = 20000 ]

# 4,000 near stretches lie one inside another, and a scanned item fits a load in the middle.
log_of '
  function repeat(grams, times) { while (times-- > 0) shift(grams) }
  BEGIN {
    row("scan", 0, 160)
    repeat(-200, 4000); shift(215); repeat(200, 2000); row("alert")
    shift(160); shift(40); repeat(200, 1998)
  }' | "$PROGRAM" catalog.csv - > out
expect_line 'lifted and put back: put back something unidentified (+200 g)'

# One sale bags 100,000 of one product, voids them all, and scans them all again.
log_of '
  BEGIN {
    for (item = 1; item <= 100000; item++) { row("scan", 0, 10); row("reading", "", item * 10) }
    for (item = 1; item <= 100000; item++) row("void", 0)
    for (item = 1; item <= 100000; item++) { row("alert"); row("scan", 0, 10) }
  }' | "$PROGRAM" catalog.csv - --sale 1 > out
expect_line 'Items 1,000,000 g + own bags 0 g + unexplained 0 g'
[ "$(grep -c 'voided, not removed: ' out)" = 100000 ]

# One stop has 200,000 age checks, with an alert about weight after every thousand.
log_of '
  BEGIN {
    step = 0
    shift(80)
    for (second = 1; second <= 200000; second++) {
      row("alert", "", "", "AGE")
      now += 10
      if (second % 1000 == 0) row("alert")
    }
    row("override")
  }' | "$PROGRAM" catalog.csv - --summary --not-weight AGE > out
expect_line '1 sale on 1 lane raised 200,200 alerts, with 200 false alarms.'
expect_line 'Shoppers waited 55:33:20 in all, and 55:16:40 of that on false alarms.'

# One sale stays a scan ahead for 30,000 items. Every tenth goes down with something that's taken
# off again, and after every 150 the scale is emptied in two loads that fit nothing.
log_of '
  function weight(item) { return item % 2 ? 1000 + item % 7 * 500 : 40 }
  BEGIN {
    for (item = 1; item <= 30000; item++) {
      if (item % 10 == 1) row("scan", 0, weight(item))
      if (item % 10) row("scan", 0, weight(item + 1))
      if (item % 10) shift(weight(item))
      else { extra = item % 20 ? 330 : 600; shift(weight(item) + extra); shift(-extra) }
      if (item % 150 == 0) { shift(777 - load); shift(-777); row("alert"); row("override") }
    }
  }' | "$PROGRAM" catalog.csv - --sale 1 > out
expect_line 'Items 0 g + own bags 0 g + unexplained 0 g'
[ "$(grep -c 'taken off the scale: ' out)" = 200 ]
[ "$(grep -c 'put down Product 0$' out)" = 27000 ]
[ "$(grep -c 'put down Product 0 and something unscanned$' out)" = 3000 ]
