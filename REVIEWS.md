# Reviews

## 2027-01-08, at 4b89aa9
Two bugs, neither fixed. I found no wrong quantity, no false or missed shortage, no silently lost
record and no panic, apart from the known gaps under "For the owner".

### Bug 1: one wrong time and one `replace` stall the report for minutes
This is a generated workday with no thief, one mistyped time, and one spare that carries on at once:

    tmp/main generate --records 20000 --theft 0 | awk '{ print }
      NR == 1 { print "receive scanner1 B2 zinc 1 19:00" }
      /^(count|receive|withdraw) / && ++n % 18000 == 0 {
        for (i = 1; i <= 3; i++) print "restart scanner" i "\nonline scanner" i
        print "sync\nreplace " $2 }' | tmp/main run

**Right:** a report in seconds. Without the wrong time, without the `replace`, or with a `sync` right
after it, the same script takes under 0.2 s. A spare may record before it has caught up, and this
report is how staff find the mistyped time. README.md gives 12 s for 3,000 counts that overlap a
movement, and each of these six lots has about 1,000.

**Seen:** it printed nothing for 492 s, and then its report. With `--records 10000` it takes 21 s for
one replacement (`% 9000`), and with 20 (`% 500`) I stopped it after 9 minutes. Those 20 take 0.2 s
without the wrong time.

### Bug 2 (minor): a row awaits a replaced scanner for a void, as if that were a movement

    scanners ann bob cy
    count ann A1 x 40 08:00
    withdraw ann A1 x 2 09:00
    count ann A1 x 35 10:00
    sync
    offline ann
    void bob withdraw ann A1 x 2 09:00
    sync
    offline cy
    online ann
    replace bob
    sync
    report bob

**Right:** bob's shortage of 3 ends with `(awaiting cy)`, as it does without the void. By README.md,
bob's own report awaits bob only while it lacks an ordinary movement made under that name. Bob never
made one.

**Seen:** `(awaiting bob, cy)`.

### For the owner
README.md or NOTES.md gives each of these rules. I tried each, and it could hurt a user. Below, `;`
separates a script's lines, which follow `scanners ann bob`.
1. **A scanner that breaks with an unshared record can't be replaced.** `offline bob; withdraw bob A1 x
   5 09:00; crash bob; replace bob` exits with 1 and prints no report, even if the spare enters the
   withdrawal again. The ticket is about dropped scanners, and gives no such refusal. After a `tick 4`,
   one script was refused with 11 seeds of 40. Should the loss be allowed, and reported?
2. **After a `replace`, "awaits nobody" rests on what a real scanner can't know.** Bug 2 shows it: bob's
   report changes with a record that neither the spare nor any scanner in its reach holds.
3. **A wrong time that nothing contradicts gives a false shortage with no warning,** and a spare makes
   that likelier. `count bob A1 x 40 08:00; withdraw bob A1 x 5 19:00; sync; replace bob; count bob A1
   x 35 10:00`, with 19:00 typed for 09:00, gives exactly 30 and a shortage of 5. With a `sync` after
   the `replace`, it gives 35 and names the wrong time. Should a spare's records always follow the old
   scanner's?
4. **A broken scanner's wrong clock gets its spare's times ignored too,** on every shelf, until the
   records are voided. So replacing the scanner doesn't make the quantities exact again.
5. **Two clerks who correct the same mistake apply it twice.** Their two voids cancel one record, but
   both late records stand. After a count of 40, correcting a withdrawal of 50 to 5 on both scanners
   gives exactly 30, with no recount. Only "Corrections" shows it.
6. Three gaps that earlier tickets left are still there. Back-dating without `late` shows a false
   shortage. A late record on its way explains away a shortage that awaits nobody. And an invisible
   character that isn't listed, such as U+FE0F, splits a lot in two.
7. **Stock that had to go below zero between two counts isn't flagged.** A count of 3, a withdrawal of
   5, a receipt of 4 and a count of 2, in that certain order, show no difference and no recount.

### What I tried
- 20,000 random scripts with spares, voids, late records, wrong clocks, crashes, and lost, repeated and
  delayed packets. The 12,406 that played were compared with a separate model that tries every ordering:
  quantities, differences, whom shortages and surpluses await, corrections and ignored times. Only bug 2
  differed. The rest were refused for a lost record, or for a void with no record.
- Workdays of 2,000 to 100,000 records, mixing wrong times, late records, wide bounds, up to 30 scanners
  and replacements. That found bug 1.
- The largest time and number of boxes, keywords as names, a byte order mark, replacing a lone scanner
  and replacing them all. A script that's empty, doubled, cut short or behind a link, a report piped
  back in, and a full disk.
