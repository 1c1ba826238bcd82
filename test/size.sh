#!/bin/sh
# Runs the built program on a large log, and on one sale that never ends.
set -eu

awk 'BEGIN {
  print "sku,name,grams"
  for (sku = 0; sku < 20000; sku++) print sku ",Product " sku "," 200 + sku * 397 % 2300
}' > catalog.csv

# Prints $1 sales of $2 items each, with ten readings for each item. Product 7 weighs 20% more than
# is listed, and lane 5 reads 8% heavy. Every tenth item is lifted, which raises an alert.
log() {
  awk -v sales="$1" -v items="$2" '
    function row(event, sku, grams) {
      printf "2027-01-%02dT%02d:%02d:%02d.%d+11:00,%d,%d,%s,%s,%s\n", 1 + now / 864000,
        now / 36000 % 24, now / 600 % 60, now / 10 % 60, now % 10, lane, sale, event, sku, grams
      now++
    }
    function shift(grams) {
      load += grams
      for (tick = 0; tick < 10; tick++) {
        row("reading", "", int(load * (lane == 5 ? 1.08 : 1)) + (tick < 2 ? 90 : tick % 3))
      }
    }
    BEGIN {
      print "time,lane,sale,event,sku,grams"
      for (sale = 0; sale < sales; sale++) {
        lane = sale % 12 + 1
        load = 0
        for (item = 1; item <= items; item++) {
          sku = item == 2 ? 7 : (sale * 31 + item * 7919) % 20000
          grams = (200 + sku * 397 % 2300) * (sku == 7 ? 1.2 : 1)
          row("scan", sku, "")
          shift(grams)
          if (item % 10 == 0) { shift(-grams); row("alert"); row("override"); shift(grams) }
          if (item % 30 == 0) shift(-load)
        }
      }
    }'
}

expect_line() {
  grep -qF -- "$1" out || { echo "expected '$1', but got:"; head -20 out; exit 1; }
}

log 8000 10 > log.csv
"$PROGRAM" catalog.csv log.csv > out
expect_line '8,000 sales on 12 lanes raised 8,000 alerts, with 8,000 false alarms.'
expect_line 'Product 7 (sku 7) is listed at 679 g, but weighs about 81'
expect_line 'Lane 5 reads 8.0% heavy'
[ "$(grep -c '^Lane ' out)" = 1 ]
[ "$(grep -c 'lifted and put back: ' out)" = 8000 ]

log 1 50000 | "$PROGRAM" catalog.csv - --summary > out
expect_line '1 sale on 1 lane raised 5,000 alerts'
