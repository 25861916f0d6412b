# Reviews

## 2027-01-08, at 4b89aa9
Two bugs, neither fixed. I found no wrong quantity, no false or missed shortage, no silently lost
record and no panic, apart from the known gaps under "For the owner".

### Bug 1: one wrong time and one `replace` stall the report for minutes
This is a generated workday with no thief, one mistyped time, and one spare that carries on at once:

    tmp/main generate --records 20000 --theft 0 | awk '{ print }
      NR == 1 { print "receive scanner1 B2 zinc 1 19:00" }
      /^(count|receive|withdraw) / && ++n % 18000 == 0 {
        for (i = 1; i <= 3; i++) print "restart scanner" i "\nonline scanner" i
        print "sync\nreplace " $2 }' | tmp/main run

**Right:** a report in seconds. Without the wrong time, without the `replace`, or with a `sync` right
after it, the same script takes under 0.2 s. A spare may record before it has caught up, and this
report is how staff find the mistyped time. README.md gives 12 s for 3,000 counts that overlap a
movement, and each of these six lots has about 1,000.

**Seen:** it printed nothing for 492 s, and then its report. With `--records 10000` it takes 21 s for
one replacement (`% 9000`), and with 20 (`% 500`) I stopped it after 9 minutes. Those 20 take 0.2 s
without the wrong time.

### Bug 2 (minor): a row awaits a replaced scanner for a void, as if that were a movement

    scanners ann bob cy
    count ann A1 x 40 08:00
    withdraw ann A1 x 2 09:00
    count ann A1 x 35 10:00
    sync
    offline ann
    void bob withdraw ann A1 x 2 09:00
    sync
    offline cy
    online ann
    replace bob
    sync
    report bob

**Right:** bob's shortage of 3 ends with `(awaiting cy)`, as it does without the void. By README.md,
bob's own report awaits bob only while it lacks an ordinary movement made under that name. Bob never
made one.

**Seen:** `(awaiting bob, cy)`.

### For the owner
README.md or NOTES.md gives each of these rules. I tried each, and it could hurt a user. Below, `;`
separates a script's lines, which follow `scanners ann bob`.
1. **A scanner that breaks with an unshared record can't be replaced.** `offline bob; withdraw bob A1 x
   5 09:00; crash bob; replace bob` exits with 1 and prints no report, even if the spare enters the
   withdrawal again. The ticket is about dropped scanners, and gives no such refusal. After a `tick 4`,
   one script was refused with 11 seeds of 40. Should the loss be allowed, and reported?
2. **After a `replace`, "awaits nobody" rests on what a real scanner can't know.** Bug 2 shows it: bob's
   report changes with a record that neither the spare nor any scanner in its reach holds.
3. **A wrong time that nothing contradicts gives a false shortage with no warning,** and a spare makes
   that likelier. `count bob A1 x 40 08:00; withdraw bob A1 x 5 19:00; sync; replace bob; count bob A1
   x 35 10:00`, with 19:00 typed for 09:00, gives exactly 30 and a shortage of 5. With a `sync` after
   the `replace`, it gives 35 and names the wrong time. Should a spare's records always follow the old
   scanner's?
4. **A broken scanner's wrong clock gets its spare's times ignored too,** on every shelf, until the
   records are voided. So replacing the scanner doesn't make the quantities exact again.
5. **Two clerks who correct the same mistake apply it twice.** Their two voids cancel one record, but
   both late records stand. After a count of 40, correcting a withdrawal of 50 to 5 on both scanners
   gives exactly 30, with no recount. Only "Corrections" shows it.
6. Three gaps that earlier tickets left are still there. Back-dating without `late` shows a false
   shortage. A late record on its way explains away a shortage that awaits nobody. And an invisible
   character that isn't listed, such as U+FE0F, splits a lot in two.
7. **Stock that had to go below zero between two counts isn't flagged.** A count of 3, a withdrawal of
   5, a receipt of 4 and a count of 2, in that certain order, show no difference and no recount.

### What I tried
- 20,000 random scripts with spares, voids, late records, wrong clocks, crashes, and lost, repeated and
  delayed packets. The 12,406 that played were compared with a separate model that tries every ordering:
  quantities, differences, whom shortages and surpluses await, corrections and ignored times. Only bug 2
  differed. The rest were refused for a lost record, or for a void with no record.
- Workdays of 2,000 to 100,000 records, mixing wrong times, late records, wide bounds, up to 30 scanners
  and replacements. That found bug 1.
- The largest time and number of boxes, keywords as names, a byte order mark, replacing a lone scanner
  and replacing them all. A script that's empty, doubled, cut short or behind a link, a report piped
  back in, and a full disk.

## 2027-01-08, a second review, at 75724b8
Two more bugs, neither fixed. I found no wrong quantity, no silently lost record and no panic. The
numbers carry on from the review above.

### Bug 3: one wrong time on an offline scanner stalls the report for minutes
This is a generated workday with no thief, in which scanner1 mistypes a time and stays offline:

    tmp/main generate --records 4000 --theft 0 | awk '/^online scanner1/ { next } { print }
      NR == 1 { print "offline scanner1\nreceive scanner1 B2 zinc 1 19:00" }' | tmp/main run

**Right:** a report in seconds. Without the wrong time, or without keeping scanner1 offline, it takes
under 0.1 s. An offline scanner is SPEC.md's own case, and this report is how staff find the wrong
time. README.md says that doubt costs "roughly by its square", and gives 12 s for 3,000 counts. Each of
these six lots has about 200 counts and 470 movements.

**Seen:** it printed nothing for 120 s, and then its report. 2,000 records take 11 s, so twice as many
cost 11 times as much. With `--shelves 1`, just 1,500 take 78 s. It's like bug 1, but needs no `replace`
and far fewer records, so try a cure on both. It's as slow at a37e2c9, before there were spares.

### Bug 4 (minor): a script is refused for losing a record that's still on its way
Run this with `--seed 6`:

    scanners ann bob
    withdraw bob A1 x 5 09:00
    tick 4
    replace bob

**Right:** a last report that holds the withdrawal. By NOTES.md, packets that are on their way outlast a
`replace`, and a script is refused if it "ends up" losing a record. By README.md, records travel at the
end of the script too. With `tick 5` added as a last line, the same seed does print that report.

**Seen:** `line 4: replacing bob loses a record that no other scanner has saved`, exit 1, and no report.
A `sync` as the last line doesn't help. Of seeds 1 to 200, 65 are refused, and 50 of those play once
`tick 5` is added.

### For the owner
No rule forbids these, but each could hurt a user. As above, the lines follow `scanners ann bob`.

8. **Boxes that are missing in every ordering aren't always called a shortage.** `count ann A1 x 40
   08:00; receive ann A1 x 5 T; count ann A1 x 45 T; receive bob A1 x 5 T; count bob A1 x 45 T`, where T
   is `09:00..09:05`, is exactly 5 short in every ordering, and never over. But which count finds that
   varies, so the report says "no ordering fits", with no number. With receipts of 100 and counts of 139,
   it says "shortage of 1..101", though exactly 101 are gone. README.md's "none is missed" holds only
   for a fixed pair of counts. Should the total be reported?
9. **A count that's entered twice cancels its own recount.** `count ann A1 x 40 08:00; count ann A1 x 10
   09:00; count ann A1 x 10 09:00` lists the shortage of 30, but no shelf to recount.
10. **Two clerks who void one double entry can cancel both copies.** `count ann A1 x 40 08:00; withdraw
    ann A1 x 5 09:00; sync; withdraw ann A1 x 5 09:00`, with that line then voided by ann and by bob,
    gives exactly 40 and no recount, since bob held only the first copy. Only "Corrections" shows it.
11. **A comment after the names on the `scanners` line becomes more scanners.** With `scanners ann bob #
    day shift`, a shortage that would await nobody ends with `(awaiting #, day, shift)`. A record's line
    with such a comment is refused.
12. **17 late slips can be "too many orderings",** where README.md says a few dozen. Ann counts 500 at
    08:30 and 483 at 10:00, and enters late withdrawals of 33, 32, … 17, all at `09:00..11:00`. The last
    one alone explains the drop, but the lot gets a row under "Unexplained differences".
13. **Many scanners cost more than README.md's "2,000 take 2 GB" suggests.** `simulate --records 10000
    --scanners 200` takes 44 s and 4.5 GB, and `simulate --records 2000 --scanners 100 --slack 240` 72 s.

### What I tried
- 58,240 random histories of 6 to 26 records on 2 to 6 scanners, with partial syncs, late records, wrong
  clocks and billions of boxes, against a separate model of every ordering. Quantities, each shortage's
  and surplus's range, their totals, "no ordering fits" and each lot's reason to recount all matched.
  Packets were lost and repeated, but not delayed, since the model can't tell what a late one brings.
  That found point 8.
- 1,000 workdays across the range of `--loss`, `--repeats` and `--max-delay`. `simulate` printed the
  same report as `generate | run`. With late records, voids and reports added, each printed just what it
  does at a37e2c9, as the ticket asks.
- The time and memory for heavy theft, bounds of a whole day, a slip with no known date, a backlog of
  late records, scanners that never meet, up to 200 scanners, 65,535 shelves and a million records.
- Wrong options, signed and malformed numbers and times, tabs, odd line ends, direction marks, and wide
  and right-to-left names. U+1680, a space that isn't listed, splits a lot as in point 6.
