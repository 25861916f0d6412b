# stockroom

A clerk counts forty boxes on a shelf while a colleague, whose scanner is offline, withdraws five.
Does the count already include that withdrawal? This program merges the counts, receipts and
withdrawals from several scanners, and works that out for each shelf and lot. It prints how much stock
there is, which differences nothing explains, and which shelves are worth recounting.

The scanners are simulated. You describe their day in a script, and they share their records over a
network that loses, repeats and delays packets.

## A first report
Run `stet build` in this folder, which writes the program to tmp/main. Then play the sample script:

    $ cat examples/pharmacy.txt
    # Ann counts forty boxes while Bob, offline, withdraws five at about the same time.
    scanners ann bob
    offline bob
    count    ann A1 amoxicillin-17 40 09:00..09:05
    withdraw bob A1 amoxicillin-17  5 08:50..09:20

    # Eight boxes are gone, and Bob's withdrawal can explain five at most.
    count    ann B2 morphine-03 20 09:10
    withdraw bob B2 morphine-03  5 10:50..11:10
    count    ann B2 morphine-03 12 11:00

    $ tmp/main run examples/pharmacy.txt
    == Every scanner holds 5 records ==
    Stock
      A1  amoxicillin-17  35..40
      B2  morphine-03     7..12
    Unexplained differences
      B2  morphine-03  shortage of 3..8 between ann's 20 at 09:10 and ann's 12 at 11:00
    Shelves to recount
      B2  morphine-03 (shortage)
      A1  amoxicillin-17 (order unknown)
    Network
      ticks 5, packets sent 18, repeated 4, lost 1
      crashes 0, unsaved records dropped and fetched again 0

"Stock" gives each lot's last count plus the movements after it. Bob's withdrawal from A1 may have come
before or after Ann's count, so the quantity is a range that covers both. A shortage is reported only
when no order of events explains it, and at least three boxes are missing from B2 either way. The
shelves to recount come most pressing first, and "Network" says what the simulation did.

You can also have the program make up a day:

    tmp/main simulate --seed 7 --loss 50             # a random workday, and the true stock
    tmp/main generate --records 20 | tmp/main run    # a random workday as a script
    tmp/main simulate --help                         # the network's and the workday's options

The program exits with 0 after any report, 1 for a mistake in a script, 2 for a wrong option or an
unreadable file, and 3 if a report or a script couldn't be written.

## The daily job
### Recording the day
Write a line for each thing that happens, and play the script with `tmp/main run FILE`.

| Line | Meaning |
|-|-|
| `scanners NAME...` | Names the scanners. It comes first. |
| `count SCANNER SHELF LOT BOXES TIME` | Records a count. `receive` and `withdraw` have the same form. |
| `late count ...` | Records what was done earlier, at TIME. `late` may begin any of those three lines. |
| `void SCANNER LINE` | Cancels the record that LINE made. LINE has `late` if the record did. |
| `offline SCANNER`, `online SCANNER` | An offline scanner still records, but sends and hears nothing. |
| `crash SCANNER`, `restart SCANNER` | A crash drops what has arrived but isn't saved yet. |
| `replace SCANNER` | A spare with no records takes its place and its name, running and online. |
| `tick N` | Runs the network for N ticks, up to 65535. |
| `sync` | Runs it until the scanners that can reach each other have saved the same records. |
| `report SCANNER` | Prints what that scanner can tell so far. |
| `# ...` | A comment, on a line of its own. |

TIME is `09:00`, or bounds such as `09:00..09:05`. Hours carry on past midnight, so `33:00` is nine
the next morning. Records only travel during `tick` and `sync`, and at the end of the script, when
every scanner is brought back for the last report.

An *ordinary* record is one without `late`. Make it when the boxes are counted or moved, and **use
`late` for anything that's entered afterward.**

### Recounting a shelf
Count each shelf that the report lists. A difference stays in the report until it's explained or
corrected, but it stops asking for a recount once another count is known to follow it. A count with the
same scanner name, boxes and time as one of the difference's own isn't a recount, late or not, since it
may be a double entry. **So a real recount that finds the same number needs another time or another
scanner.**

### Correcting a mistake
Enter a forgotten record with `late`. To correct a mistaken one, void it, and enter it again, late.
**One clerk should make the correction, after a `sync`.** Here ann typed 4 for 40:

    scanners ann bob
    count ann A1 x 4 08:00
    count ann A1 x 40 10:00
    sync
    void ann count ann A1 x 4 08:00
    late count ann A1 x 40 08:00

A report that holds a void works as if neither it nor its record had been made, apart from one case
under "Whom a row awaits". But it lists each late or voided record, by maker and then as entered:

    Corrections
      count ann A1 x 4 08:00 (voided by ann)
      late count ann A1 x 40 08:00

**If a record was entered twice, void the double entry.** That goes for a count too. A repeated count
is never itself a recount, but it's a record in every other way, and so it can change the report.

To find a mistyped time, look under "Times ignored", which shows the worst contradiction. Times are
trusted again once the records that contradict them are voided.

    Times ignored, as they contradict what was seen
      ann, bob
      count bob A1 x 35 10:00 had seen withdraw ann A1 x 5 19:00

### Reading one scanner's report
A `report` line uses just the records that its scanner holds, so each unexplained difference says
whose records could still explain it:

      A1  x  shortage of 5 between ann's 40 at 08:00 and ann's 35 at 10:00 (awaiting bob)

The last report has every record, and never awaits anybody.

### Replacing a scanner
**Run `sync` before a `replace`,** while the old scanner and another are in reach. After `replace bob`,
the spare is bob. It fetches records as any scanner does. It can record before it has caught up, but it
has then seen only what it holds, so it's safer to `sync` again first. "Network" ends with a line such
as `scanners replaced 1`.

## The fine print
### How the order is decided
One record is known to precede another if the second is ordinary and had seen it, if its time ends
before the second's begins, or if a chain of such facts leads there, through any shelves. What a late
record had seen says nothing. An *allowed ordering* is one that goes against none of that. In each, a
lot holds its last count plus the movements after it.

When an ordinary record is dated before one that it had seen, all the times of both scanners are
ignored, on every shelf, for as long as neither record is voided.

### Which record a void cancels
A void cancels the newest matching record that its scanner holds and doesn't know to be voided.
Numbers and times match by value. If there's no such record, that's a mistake in the script, and no
report is printed. After a `tick`, whether a scanner holds the record to void can depend on the
seed, so `sync` first, or void it on the scanner that made it. Two scanners may void the same
record, which cancels just the one. A void can't be voided.

### Whom a row awaits
A row awaits each other scanner, in the order of the `scanners` line, unless that scanner has been
heard from since all of the row's counts, even those that the row doesn't name. It's been heard from
since a count if the report holds a record of that scanner's, on any shelf, that is the count or is
known to follow it. A late record can follow a count only by its time. Ignored times show nothing,
and nor does a void or its record. Only the records that are held decide this, so an idle scanner is
awaited even after a `sync`.

A spare's records and the old scanner's can arrive in either order. So a row also awaits a scanner
that has been replaced, even in that scanner's own report, while the report lacks a movement made
under that name which could explain it. That's an ordinary one in the row's lot, voided since or not,
that isn't dated before all the row's counts or after them all. But it isn't awaited if the scanner
has been heard from since the counts, and the movement had seen each record under that name that the
report holds, voids and voided ones too. So a void that the report holds may add to whom a row awaits.
A void that the report lacks isn't a movement.

### When a `replace` is refused
A saved record must never be lost, so a script is refused if a `replace` loses one. The old scanner's
disk goes with it, so each of its records has to survive on another scanner. After a `tick`, that can
depend on the seed.

    stockroom: line 3: replacing bob loses a record that no other scanner has saved

A record isn't lost if waiting at the script's end, with every scanner brought back, would save it, as
when it's still in a packet. That wait counts under "Network", and ends once nothing is lost and all
are in sync.

### Names
Names may have accents and use any alphabet. Any line but a comment is refused if it has one of these
invisible characters: U+00A0, U+00AD, U+2000 to U+200D, U+202F, U+205F, U+2060, U+3000 or U+FEFF. A
script may still begin with a byte order mark.

## Limits and costs
### Where a report can mislead
- **Back-dating without `late` can show a false shortage.** Such a record can't be told from one made
  by a slow clock, so it's a wrong time. If ann counts 40 at 08:00 and 35 at 10:00, and then enters an
  ordinary withdrawal of 5 dated 09:00, it goes on top of both counts, which gives 30 and a shortage of 5.
- **A spare that hasn't caught up can hide the old scanner's wrong time,** and give a false shortage.
  Its records haven't seen the wrong one, so they don't contradict it.
- **The old scanner's wrong time gets the spare's times ignored too,** since times are ignored by name.
- **Two clerks who correct one mistake before they sync apply it twice,** since both late records
  stand. Two who void one double entry can cancel both copies. So one clerk should correct, after a
  `sync`.
- **A count that's entered twice can take away a mark for a recount.** It can get times ignored, or
  change the differences and which counts follow them.
- **"None is missed" holds only for a fixed pair of counts.** Which count finds a loss can depend on
  the ordering. So boxes that are gone in every ordering may show as "no ordering fits", or as a wide
  range.
- **Stock that went below zero between two counts isn't flagged.**
- **As few as 17 late slips can be "too many orderings"** to tell if one fits, when they're of
  different sizes and overlap a count. Late records add such doubt if their times overlap or are ignored.
- **A late record or a void that hasn't arrived can explain away a shortage that awaits nobody.** Only
  ordinary records are ruled out.
- **Awaiting a replaced scanner uses the simulation's knowledge of what a report lacks.** A real
  scanner couldn't work that out from its own records, and would have to be told.
- **Names that look alike are still different names,** such as a Latin `A1` and a Cyrillic `А1`, or `é`
  as one character and as `e` with an accent.
- **A comment on the `scanners` line becomes more scanners.** Put it on a line of its own.

### Time and memory
Doubt within one lot costs roughly by its square, and many scanners are costly too. Each `replace` makes
every record a little larger, and has a spare fetch them all. A void searches back from the newest
record. These costs are rough, and a blank means that it wasn't measured.

| The work | Seconds | GB |
|-|-:|-:|
| A million random records on a thousand shelves | 7 | 1 |
| The same, with a tenth voided at once and entered again | 8 | 1.3 |
| A million records with 10 replacements | 9 | 1.5 |
| 2,000 records with a `replace` after each | 26 | |
| Voiding all of 50,000 records, oldest first | 11 | |
| 10,000 movements that all overlap a count | 2 | |
| 4,000 movements in doubt, each of billions of boxes | | 1 |
| 3,000 counts that all overlap one movement | up to 12 | |
| 1,000 late records of different sizes around a count | | 1 |
| 2,000 scanners | | 2 |
| `simulate --records 10000 --scanners 200` | 40 | 4.5 |
| `simulate --records 1000 --scanners 50 --slack 240` | 45 | |

**A mistyped time can make a very long day slow,** if a scanner also stays offline or a spare records
before it has caught up. With its times ignored, that scanner's records overlap most of the day's.
These were measured on days from `generate`, with one such time and a thief:

| The day | Records | Seconds |
|-|-:|-:|
| One scanner stays offline | 4,000 | 0.5 |
| | 20,000 | 10 |
| | 40,000 | 65 to 120 |
| One `replace`, nine tenths of the way through | 20,000 | 2 |
| | 100,000 | 80 to 130 |
| A `replace` after every 500 records | 10,000 | 6 |

## What's proved
These hold for the report on any records that a scanner can hold. They start from the records
themselves, and stop at the report's values, before those are laid out as text.
- Every late or voided record is among the corrections, with just the scanners that voided it. That
  nothing else is, and that each is there once and in order, is only tested.
- Voids and voided records that a scanner holds have no effect on the rest of its report. This doesn't
  cover the extra reason to await a replaced scanner.

The next are about the records that are left. An allowed ordering obeys every time that the report
doesn't say it ignored. **So if a time is wrong and nothing contradicts it, what really happened may
not be an allowed ordering.**
- Every lot that has a record is listed once. Its net movement, which is shown if it was never
  counted, adds up each of its records once.
- A quantity's range covers the stock in every allowed ordering.
- A movement that's known to precede a count is never applied on top of it, and one that's known to
  follow it always is. The range is no wider than that allows, from the counts that may be last. This
  is proved for chains of facts that compare times at most once. That longer chains add nothing is
  only tested.
- Where a shortage is reported, every allowed ordering is short between its two counts, by at least
  one box and by a number in the given range. The same goes for a surplus. That none is missed is only
  tested, and holds only for a fixed pair of counts, as "Limits and costs" explains.
- If all clocks are right, no ordinary record that the scanner lacks can explain away a shortage or a
  surplus that awaits nobody. The proof assumes that a scanner holds all its own records and gets each
  other scanner's in order, or else is told which ones it lacks. After a `replace` the simulation tells
  it, and that's only tested. It isn't proved that a row awaits only those that it has to.
- A row awaits its own scanner, or one that's been heard from since its counts, only if the report has
  been told that it lacks an ordinary movement made under that name. A void is never enough. Who has
  been heard from is only tested.
- No two shortages of a lot overlap in any allowed ordering, so no missing box is in both. Nor do
  two surpluses.
- A lot is marked for a recount if its quantity is unknown, is a range or may be below zero.
- It's also marked if it has a difference, unless a count that repeats none of that difference's counts
  follows them all. This proof starts from the order as it's been worked out for the lot. Which reason
  is given, and that a real recount clears the mark, are only tested.
- If every clock could be right, no time is ignored. The times that are left always allow some
  ordering, so wrong clocks never make a shortage certain just because no ordering is allowed.

These hold for the scanners. That each line of a script does the right thing to the right scanner is
only tested.
- None ever holds a record twice, or two with the same device and number, or one without all that
  it had seen. It accepts a record that's its device's next, once it has all that the record had seen.
  A spare is a new device, and numbers its records afresh.
- A record that one makes has that scanner's name, and has seen every record that it held.
- Each saves every record that it makes, voids too, and no message, crash or restart loses or changes
  a saved record. A `replace` does throw away the old scanner's copies.
- A spare starts with no records, running and online. A `replace` changes no other scanner, and no
  number under "Network" but its own. That the spare takes the old one's name is only tested.
- After a `sync`, the scanners that are running and online hold equally many of each device's records.
  That they're the same records, and that a `sync` always ends, is only tested.
- The record that's found for a void matches it, isn't a void and hasn't been voided already, and no
  newer match still stands. One is found if any match stands.

This holds for scripts.
- In one that's accepted, no scanner, shelf or lot has a listed invisible character in its name.

No proof says that the program finishes, or that it doesn't panic.

## What's only tested
A model tries every ordering of small histories, with honest clocks and wrong ones, and with late
records and without. The tests check these against it:
- The printed quantities are right, and some ordering reaches each end of a range.
- Longer chains of facts add nothing to the known order.
- The right scanners' times are ignored when some are wrong, and the worst contradiction is shown.
- The shortages shown account for as many boxes as any fixed pairs of counts could.
- A lot has no difference just when some ordering fits all its counts, and "no ordering fits" is
  printed just when the shortages and surpluses can't account for what's wrong.
- A lot is marked for a recount if its last count fits no ordering.
- Each printed row awaits just the scanners that it should.

Other tests check the rest:
- Skipping pairs of counts for speed changes no shortage or surplus, in histories of 40 records.
- Each scanner reports on the records that a model with no network gives it, as a script voids records,
  takes scanners offline, and crashes, restarts and replaces them. The script is refused just when that
  loses a record.
- Voiding mistakes gives the same report as never making them, apart from its corrections.
- Under random losses, repeats, delays and crashes, every record reaches every scanner, and reports
  agree with the true stock. With no thief, every difference awaits somebody. More waiting at a
  script's end changes neither its report nor its refusal.
- Each listed invisible character is refused and named at every position of a sample script, unless
  it's in a comment. A name may have any other printable character.
- Examples cover the other reasons and the order of shelves to recount, the limit on the search for a
  fit, how long a day with a mistyped time takes, reading scripts and options, and the rest of the
  printing.

That all scanners end with the same report, and that no `replace` has lost a record, are checked on
every run. The disks are simulated, and a save is taken to be all or nothing.

## The code
To check it, run `stet prove --thorough` and then `stet test --thorough --scripts`.

| In src/ | Job |
|-|-|
| record, fleet, journal, node | What a scanner keeps, and the rules by which it shares it |
| corrections | Which record a void cancels, which are left standing, and the list for an auditor |
| clocks, order, history | What's known about the order |
| balance, selection | Ranges over all orderings, by a maximum flow and not by trying them |
| differences, gaps, explanation | Shortages, surpluses and counts that don't add up |
| survey, doubts | Bounds on a gap, so that few pairs of counts need comparing |
| report, recounts, awaiting | A report's values, the shelves to recount, and whom a row awaits |
| printing, layout | A report's text |
| network, script, playback, workday, main | The simulation and the command |
| rules, proofs/ | The terms that the claims on a report are stated in, and the longer lemmas |
| model.tests, rehearsal.tests | The slow models of every ordering, and of a script with no network |
| samples.tests, printed.tests | Helpers that build journals, play scripts and read what's printed |
