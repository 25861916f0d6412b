#!/bin/sh
# Workdays on which a mistyped time gets times ignored, while some scanner has seen little of the
# others' records. Each takes $PROGRAM a few seconds at most.
set -eu

mistyped_day() {
  "$PROGRAM" generate "$@" | awk '{ print } NR == 1 { print "receive scanner1 B2 zinc 1 19:00" }'
}

keep_offline() {
  awk -v scanner="$1" '$0 != "online " scanner { print } NR == 1 { print "offline", scanner }'
}

# After every so many records, replaces the scanner that made the last one.
replace_every() {
  awk -v records="$1" '
    { print }
    NR == 1 { scanners = NF - 1 }
    / lot-/ && ++made % records == 0 {
      for (n = 1; n <= scanners; n++) print "restart scanner" n "\nonline scanner" n
      print "sync\nreplace", $2
    }'
}

play() { timeout 60 "$PROGRAM" run > out; }

# The reports in mistyped/ came from a slower search, which compared nearly every pair of counts.
reports=$(dirname "$0")/mistyped
for theft in 0 3; do
  mistyped_day --records 4000 --theft $theft | keep_offline scanner1 | play
  diff "$reports/offline-$theft.txt" out
  mistyped_day --records 20000 --theft $theft | replace_every 18000 | play
  diff "$reports/replaced-$theft.txt" out
done

# Days of other shapes come in good time too, however a scanner falls behind. With no thief they
# have no shortage, and a thief never makes a surplus.
seed=1
for behind in 'keep_offline scanner1' 'keep_offline scanner2' 'replace_every 1000'; do
  for shape in '--shelves 1' '--scanners 2' '--scanners 5' '--slack 60'; do
    for theft in 0 10; do
      seed=$((seed + 1))
      echo "seed $seed, theft $theft, $shape, $behind"
      mistyped_day --records 3000 --seed $seed --theft $theft $shape | $behind | play
      grep -qxF '== Every scanner holds 3,001 records ==' out
      grep -qF 'had seen receive scanner1 B2 zinc 1 19:00' out
      [ "$(grep -c 'surplus of' out)" = 0 ]
      [ $theft != 0 ] || [ "$(grep -c 'shortage of' out)" = 0 ]
    done
  done
done
