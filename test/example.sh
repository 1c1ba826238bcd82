#!/bin/sh
# Runs the built program on the files in examples/, as README.md does.
set -eu
examples=$(dirname "$0")/../examples

expect_line() {
  grep -qxF -- "$1" out || { echo "expected '$1', but got:"; cat out; exit 1; }
}

"$PROGRAM" "$examples/catalog.csv" "$examples/log.csv" > out
expect_line '12 sales on 4 lanes raised 21 alerts, with 20 false alarms.'
expect_line 'Shoppers waited 5:45 in all, and 5:32 of that on false alarms.'
expect_line "  own bag: put down the shopper's own bag (+78 g); it weighs what a bag does"
expect_line 'Muesli bars (sku 1008) is listed at 190 g, but weighs about 230 g.'
expect_line 'Lane 4 reads 8.1% heavy, and is off on 8 of 8 products.'
expect_line '  unscanned weight: put down something unscanned (+905 g); no scan accounts for it'

# The rows may come in any order, with a spreadsheet's byte-order mark and line endings.
{ printf '\357\273\277'; head -1 "$examples/log.csv"; tail -n +2 "$examples/log.csv" | sort -r; } |
  awk '{ printf "%s\r\n", $0 }' | "$PROGRAM" "$examples/catalog.csv" - | diff out -

"$PROGRAM" "$examples/catalog.csv" "$examples/log.csv" --sale 505 > out
expect_line 'Items 2,720 g + own bags 0 g + unexplained 0 g = final reading 2,720 g'

if [ -c /dev/full ]; then
  code=0
  "$PROGRAM" "$examples/catalog.csv" "$examples/log.csv" > /dev/full 2> err || code=$?
  [ "$code" = 3 ]
fi
