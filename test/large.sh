#!/bin/sh
# Runs large inputs through the built program, $PROGRAM.
set -eu

# With no thief, nothing may be unexplained.
"$PROGRAM" simulate --records 100000 --shelves 100 --scanners 5 --theft 0 --loss 40 > out
grep -qxF '== Every scanner holds 100,000 records ==' out
grep -A1 -xF 'Unexplained differences' out | grep -qxF '  none'

# One withdrawal may lie between any two of a thousand falling counts, but it only happened once.
awk 'BEGIN {
  print "scanners ann bob"
  print "withdraw bob A1 amox 5 00:00..09:00"
  for (n = 1000; n >= 0; n--) print "count ann A1 amox", 7 * n, "01:00"
}' | "$PROGRAM" run > out
grep -qF "shortage of 6995..7000 between ann's 7000 at 01:00 and ann's 0 at 01:00" out

# On an honest day, every tenth record has a mistyped number and time, and is voided. They're all
# entered again at the end, which leaves nothing unexplained and no time ignored.
"$PROGRAM" generate --records 100000 --shelves 100 --theft 0 | awk '
  /^(count|receive|withdraw) / && ++n % 10 == 0 {
    late[++lates] = $0
    $5 += 7
    $6 = "99999:00"
    print
    print "void", $2, $0
    next
  }
  { print }
  END {
    for (n = 1; n <= 3; n++) print "restart scanner" n
    for (n = 1; n <= lates; n++) print "late", late[n]
  }' | "$PROGRAM" run > out
grep -qxF '== Every scanner holds 120,000 records ==' out
grep -A1 -xF 'Unexplained differences' out | grep -qxF '  none'
[ "$(grep -c 'Times ignored' out)" = 0 ]
[ "$(grep -c '(voided by scanner.)$' out)" = 10000 ]
[ "$(grep -c '^  late ' out)" = 10000 ]

# On an honest day, a scanner is replaced after every 5,000 records, and its spare records at once.
# The report is the one without replacements, as every time is different.
day() {
  awk -v has_spares="$1" 'BEGIN {
    print "scanners s0 s1 s2"
    for (n = 1; n <= 100000; n++) {
      if (has_spares && n % 5000 == 0) print "sync\nreplace s" n % 3
      shelf = n % 100
      if (n % 7 == 0) print "count s" n % 3, shelf, "amox", stock[shelf] + 0, n ":00"
      else { print "receive s" n % 3, shelf, "amox", 2, n ":00"; stock[shelf] += 2 }
    }
  }' | "$PROGRAM" run
}

day 0 | sed '/^Network$/,$d' > expected
day 1 > out
grep -qxF '== Every scanner holds 100,000 records ==' out
grep -qxF '  scanners replaced 20' out
sed '/^Network$/,$d' out | diff expected -
