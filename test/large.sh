#!/bin/sh
# Runs large inputs through the built program, $PROGRAM.
set -eu

# With no thief, nothing may be unexplained.
"$PROGRAM" simulate --records 100000 --shelves 100 --scanners 5 --theft 0 --loss 40 > out
grep -qxF '== Every scanner holds 100,000 records ==' out
grep -A1 -xF 'Unexplained differences' out | grep -qxF '  none'

# One withdrawal may lie between any two of a thousand falling counts, but it only happened once.
awk 'BEGIN {
  print "scanners ann bob"
  print "withdraw bob A1 amox 5 00:00..09:00"
  for (n = 1000; n >= 0; n--) print "count ann A1 amox", 7 * n, "01:00"
}' | "$PROGRAM" run > out
grep -qF "shortage of 6995..7000 between ann's 7000 at 01:00 and ann's 0 at 01:00" out
