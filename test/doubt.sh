#!/bin/sh
# Long runs of counts whose turns are all in doubt. Each takes $PROGRAM a second or two.
set -eu

run() { timeout 30 "$PROGRAM" run script > out; }

# Three scanners share their records now and then, and one mistyped time gets all their times ignored.
awk 'BEGIN {
  print "scanners s0 s1 s2"
  print "receive s0 B2 zinc 1 99999:00"
  stock = 500
  for (n = 1; n <= 8000; n++) {
    boxes = n * n % 11 + 1
    if (n % 4 == 0) { kind = "count"; boxes = stock }
    else if (stock < 500) { kind = "receive"; stock += boxes }
    else { kind = "withdraw"; stock -= boxes }
    print kind, "s" n % 3, "A1 amox", boxes, n ":00"
    if (n % 50 == 0) print "sync"
  }
}' > script
run
grep -qxF '  s0, s1, s2' out
grep -A1 -xF 'Unexplained differences' out | grep -qxF '  none'
