#!/bin/sh
# Long runs of counts whose turns are all in doubt. Each takes $PROGRAM a second or two.
set -eu

play() { timeout 30 "$PROGRAM" run script > out; }
expect_no_difference() { grep -A1 -xF 'Unexplained differences' out | grep -qxF '  none'; }

# Three scanners share their records now and then. Each of these settings is 0 unless it's given:
#   slack_hours=N   each record's bounds are this far apart
#   stolen=N        this many boxes vanish halfway
#   is_mistyped=1   one wrong time gets all their times ignored
#   has_late=1      about one record in a hundred is marked late
play_long_day() (
  export slack_hours=0 stolen=0 is_mistyped=0 has_late=0 "$@"
  awk -v slack=$slack_hours -v stolen=$stolen -v is_mistyped=$is_mistyped -v has_late=$has_late '
  BEGIN {
    print "scanners s0 s1 s2"
    if (is_mistyped) print "receive s0 B2 zinc 1 99999:00"
    stock = 500
    for (n = 1; n <= 8000; n++) {
      boxes = n * n % 11 + 1
      if (n == 4000) stock -= stolen
      if (n % 4 == 0) { kind = "count"; boxes = stock }
      else if (stock < 500) { kind = "receive"; stock += boxes }
      else { kind = "withdraw"; stock -= boxes }
      if (has_late && n % 101 == 0) kind = "late " kind
      print kind, "s" n % 3, "A1 amox", boxes, n ":00.." n + slack ":00"
      if (n % 50 == 0) print "sync"
    }
  }' > script
  play
  if [ $is_mistyped = 1 ]; then grep -qxF '  s0, s1, s2' out; fi
)

# Whether the doubt comes from a wrong clock or from wide bounds, the report comes in good time. It
# has no difference without a theft, and just the one with it.
for doubt in is_mistyped=1 slack_hours=5 slack_hours=30; do
  play_long_day $doubt
  expect_no_difference
  play_long_day $doubt stolen=400
  [ "$(grep -cE 'shortage of|surplus of|ordering' out)" = 1 ]
  grep -qF 'shortage of' out
done

# With the times ignored, each late record overlaps every count before it. A theft is still found.
play_long_day is_mistyped=1 has_late=1 stolen=450
[ "$(grep -c 'shortage of' out)" = 1 ]

# Counts that agree as they're listed needn't be compared, however many movements they overlap.
awk 'BEGIN {
  print "scanners ann bob"
  for (n = 0; n < 500; n++) print "count ann A1 amox 500 01:00..02:00"
  for (n = 0; n < 5000; n++) {
    kind = n * n % 7 < 2 ? "receive" : "withdraw"
    print kind, "bob A1 amox", n % 9, "01:01"
  }
}' > script
play
expect_no_difference

# A pile of slips is entered late, each with the same bounds, and half were taken before a count.
awk 'BEGIN {
  print "scanners ann"
  print "count ann A1 amox 5000 08:00"
  print "count ann A1 amox 2500 10:00"
  for (n = 0; n < 5000; n++) print "late withdraw ann A1 amox 1 09:00..11:00"
}' > script
play
grep -qxF '  A1  amox  -2500..2500' out
expect_no_difference
[ "$(grep -c '^  late withdraw' out)" = 5000 ]

# With a wrong time, each late withdrawal may precede any count that was entered before it. The
# report still comes, and shows that time. Once it's voided, everything is explained.
awk 'BEGIN {
  print "scanners ann"
  print "receive ann B2 zinc 1 99999:00"
  for (n = 1; n <= 1500; n++) {
    print "count ann A1 amox", 500 - int(n / 15), n ":30"
    if (n % 15 == 0) print "late withdraw ann A1 amox 1", n ":00"
  }
  print "report ann"
  print "void ann receive ann B2 zinc 1 99999:00"
}' > script
play
grep -qxF '  count ann A1 amox 500 01:30 had seen receive ann B2 zinc 1 99999:00' out
[ "$(grep -c 'Times ignored' out)" = 1 ]
[ "$(grep -A1 -xF 'Unexplained differences' out | grep -cxF '  none')" = 2 ]
