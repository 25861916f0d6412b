# stockroom

Scanners in a stockroom record counts, receipts and withdrawals, and share them over a simulated
network that loses packets and crashes scanners. For each shelf and lot, this command works out
which movements a count already includes. It prints quantities or ranges, unexplained differences
and the shelves worth recounting.

## Running it
`stet build` writes the program to tmp/main.

    $ tmp/main run examples/pharmacy.txt
    == Every scanner holds 5 records ==
    Stock
      A1  amoxicillin-17  35..40
      B2  morphine-03     7..12
    Unexplained differences
      B2  morphine-03  shortage of 3..8 between ann's 20 at 09:10 and ann's 12 at 11:00
    Shelves to recount
      B2  morphine-03 (shortage)
      A1  amoxicillin-17 (order unknown)
    Network
      ticks 5, packets sent 18, repeated 4, lost 1
      crashes 0, unsaved records dropped and fetched again 0

    tmp/main simulate --seed 7 --loss 50             # a random workday, and the true stock
    tmp/main generate --records 20 | tmp/main run    # a random workday as a script
    tmp/main simulate --help                         # the network's and the workday's options

It exits with 0 after any report, 1 for a mistake in a script, 2 for a wrong option or an unreadable
file, and 3 if a report or a script couldn't be written.

## Scripts
| Line | Meaning |
|-|-|
| `scanners NAME...` | Names the scanners. It comes first. |
| `count SCANNER SHELF LOT BOXES TIME` | Records a count. `receive` and `withdraw` have the same form. |
| `late count ...` | Records what was done earlier, at TIME. `late` may begin any of those three lines. |
| `void SCANNER LINE` | Cancels the record that LINE made. LINE has `late` if the record did. |
| `offline SCANNER`, `online SCANNER` | An offline scanner still records, but sends and hears nothing. |
| `crash SCANNER`, `restart SCANNER` | A crash drops what has arrived but isn't saved yet. |
| `replace SCANNER` | A spare with no records takes its place and its name, running and online. |
| `tick N` | Runs the network for N ticks, up to 65535. |
| `sync` | Runs it until the scanners that can reach each other have saved the same records. |
| `report SCANNER` | Prints what that scanner can tell so far. |
| `# ...` | A comment, on a line of its own. |

TIME is `09:00`, or bounds such as `09:00..09:05`. Hours carry on past midnight, so `33:00` is nine
the next morning. Records only travel during `tick` and `sync`, and at the end of the script, when
every scanner is brought back for the last report.

An *ordinary* record, one without `late`, is made when the boxes are counted or moved. A back-dated
one can't be told from a slow clock, so it's a wrong time: when it's dated before one that its scanner
had seen, the times of both scanners are ignored. **Back-dating without `late` can show a false
shortage.** If ann counts 40 at 08:00 and 35 at 10:00, and then enters an ordinary withdrawal of 5
dated 09:00, it goes on top of both counts, which gives 30 and a shortage of 5.

Names may have accents and use any alphabet. Any line but a comment is refused if it has one of these
invisible characters: U+00A0, U+00AD, U+2000 to U+200D, U+202F, U+205F, U+2060, U+3000 or U+FEFF. A
script may still begin with a byte order mark. **Other names that look alike are still different
names,** such as a Latin `A1` and a Cyrillic `А1`, or `é` as one character and as `e` with an accent.

## Recounting
A difference stays in the report until it's explained or corrected, but stops asking for a recount
once another count is known to follow it. A count with the same scanner name, boxes and time as one of
the difference's own isn't a recount, late or not, since it may be a double entry. **So a real recount
that finds the same number needs another time or another scanner.**

## Correcting a mistake
Enter a forgotten record with `late`. **To correct a mistaken one, void it, and enter it again, late.**
Here ann typed 4 for 40:

    count ann A1 x 4 08:00
    count ann A1 x 40 10:00
    void ann count ann A1 x 4 08:00
    late count ann A1 x 40 08:00

A report that holds a void works as if neither it nor its record had been made. But it lists each late
or voided record, by maker and then as entered:

    Corrections
      count ann A1 x 4 08:00 (voided by ann)
      late count ann A1 x 40 08:00

A void cancels the newest matching record that its scanner holds and doesn't know to be voided.
Numbers and times match by value. If there's no such record, that's a mistake in the script, and no
report is printed. **After a `tick`, whether a scanner holds the record to void can depend on the
seed,** so `sync` first, or void it on the scanner that made it. Two scanners may void the same
record, which cancels just the one. A void can't be voided.

To find a mistyped time, look under "Times ignored", which shows the worst contradiction. Times are
trusted again once the records that contradict them are voided.

    Times ignored, as they contradict what was seen
      ann, bob
      count bob A1 x 35 10:00 had seen withdraw ann A1 x 5 19:00

## A scanner's own report
A `report` line uses just the records that its scanner holds, so each unexplained difference says
whose records could still explain it:

      A1  x  shortage of 5 between ann's 40 at 08:00 and ann's 35 at 10:00 (awaiting bob)

A row awaits each other scanner, in the order of the `scanners` line, unless that scanner has been
heard from since all of the row's counts. It's been heard from since a count if the report holds a
record of that scanner's, on any shelf, that is the count or is known to follow it. Ignored times
show nothing, and nor does a void or its record. Only the records that are held decide this, so **an
idle scanner is awaited even after a `sync`.** The last report has every record, and never awaits
anybody.

**A late record or a void that hasn't arrived can explain away even a shortage that awaits nobody.**
Only ordinary records are ruled out. A replaced scanner may be awaited for one more reason, below.

## Replacing a scanner
After `replace bob`, the spare is bob. It fetches records as any scanner does, and can record before
it has caught up, though it has then seen only what it holds. "Network" ends with a line such as
`scanners replaced 1`.

**A script is refused if a `replace` loses a record,** since a saved record must never be lost. The
old scanner's disk goes with it, so each of its records has to survive on another scanner. After a
`tick` that can depend on the seed, so `sync` first, while the old one and another are in reach.

    stockroom: line 3: replacing bob loses a record that no other scanner has saved

A record isn't lost if waiting at the script's end, with every scanner brought back, would save it, as
when it's still in a packet. That wait counts under "Network", and ends once nothing is lost and all
are in sync.

A spare's records and the old scanner's can arrive in either order. So a row also awaits a scanner
that has been replaced, **even in that scanner's own report,** while the report lacks a movement made
under that name which could explain it. That's an ordinary one in the row's lot, voided since or not,
that isn't dated before all the row's counts or after them all. But it isn't awaited if the scanner
has been heard from since the counts, and the movement had seen each record under that name that the
report holds, voids and voided ones too. A void that the report lacks isn't a movement.

**This mark uses the simulation's knowledge of what a report lacks.** A real scanner couldn't work
that out from its own records, and would have to be told.

## How it decides
One record is known to precede another if the second is ordinary and had seen it, if its time ends
before the second's begins, or if a chain of such facts leads there, through any shelves. What a late
record had seen says nothing. An *allowed ordering* is one that goes against none of that. In each, a
lot holds its last count plus the movements after it.

| In src/ | Job |
|-|-|
| record, journal, node | What a scanner keeps, and the rules by which it shares it |
| corrections | Which record a void cancels, which are left standing, and the list for an auditor |
| clocks, order, history | What's known about the order |
| balance, selection | Ranges over all orderings, by a maximum flow and not by trying them |
| gaps, doubts, explanation, differences, overdue, report | Shortages, surpluses, counts that don't add up, whom they await, and recounts |
| network, script, playback, workday, main | The simulation and the command |
| rules, proofs/ | The terms that the claims on a report are stated in, and the longer lemmas |

A million random records on a thousand shelves take about 7 seconds and 1 GB, or 8 and 1.4 GB if a
tenth are voided at once and entered again. Doubt within one lot costs more, roughly by its square:
10,000 movements that all overlap a count take 2 seconds, and 3,000 counts that all overlap one
movement take up to 12. If the movements in doubt are of billions of boxes, memory grows that way too,
and 4,000 take 1 GB. So it does with scanners: 2,000 take 2 GB.

**A mistyped time can make a very long day slow,** if a scanner also stays offline or a spare records
before it has caught up. With its times ignored, that scanner's records overlap most of the day's.
These were measured on days from `generate`, with one such time and a thief:

| The day | Records | Seconds |
|-|-:|-:|
| One scanner stays offline | 4,000 | 0.5 |
| | 20,000 | 10 |
| | 40,000 | 65 |
| One `replace`, nine tenths of the way through | 20,000 | 2 |
| | 100,000 | 80 |
| A `replace` after every 500 records | 10,000 | 6 |

Each `replace` makes every record a little larger, and has a spare fetch them all. A million records
with 10 replacements take 9 seconds and 1.5 GB, and 2,000 with one after each take 26 seconds.

Late records of one lot add doubt if their times overlap or are ignored. A few dozen of different
sizes around a count may be too many orderings to tell if one fits, and 1,000 take 1 GB. A void
searches back from the newest record, so voiding all of 50,000, oldest first, takes 16 seconds.

## What's proved
These hold for the report on any records that a scanner can hold. They start from the records
themselves, and stop at the report's values, before those are laid out as text.
- Every late or voided record is among the corrections, with just the scanners that voided it. That
  nothing else is, and that each is there once and in order, is only tested.
- Voids and voided records that a scanner holds have no effect on the rest of its report. This doesn't
  cover the extra reason to await a replaced scanner.

The next are about the records that are left. An allowed ordering obeys every time that the report
doesn't say it ignored. **So if a time is wrong and nothing contradicts it, what really happened may
not be an allowed ordering.**
- Every lot that has a record is listed once. Its net movement, which is shown if it was never
  counted, adds up each of its records once.
- A quantity's range covers the stock in every allowed ordering.
- A movement that's known to precede a count is never applied on top of it, and one that's known to
  follow it always is. The range is no wider than that allows, from the counts that may be last. This
  is proved for chains of facts that compare times at most once. That longer chains add nothing is
  only tested.
- Where a shortage is reported, every allowed ordering is short between its two counts, by at least
  one box and by a number in the given range. The same goes for a surplus. That none is missed is only
  tested.
- If all clocks are right, no ordinary record that the scanner lacks can explain away a shortage or a
  surplus that awaits nobody. The proof assumes that a scanner holds all its own records and gets each
  other scanner's in order, or else is told which ones it lacks. After a `replace` the simulation tells
  it, and that's only tested. It isn't proved that a row awaits only those that it has to.
- A row awaits its own scanner, or one that's been heard from since its counts, only if the report has
  been told that it lacks an ordinary movement made under that name. A void is never enough. Who has
  been heard from is only tested.
- No two shortages of a lot overlap in any allowed ordering, so no missing box is in both. Nor do
  two surpluses.
- A lot is marked for a recount if its quantity is unknown, is a range or may be below zero.
- It's also marked if it has a difference, unless a count that repeats none of that difference's counts
  follows them all. This proof starts from the order as it's been worked out for the lot. Which reason
  is given, and that a real recount clears the mark, are only tested.
- If every clock could be right, no time is ignored. The times that are left always allow some
  ordering, so wrong clocks never make a shortage certain just because no ordering is allowed.

These hold for the scanners. That each line of a script does the right thing to the right scanner is
only tested.
- None ever holds a record twice, or two with the same device and number, or one without all that
  it had seen. It accepts a record that's its device's next, once it has all that the record had seen.
  A spare is a new device, and numbers its records afresh.
- A record that one makes has that scanner's name, and has seen every record that it held.
- Each saves every record that it makes, voids too, and no message, crash or restart loses or changes
  a saved record. A `replace` does throw away the old scanner's copies.
- A spare starts with no records, running and online. A `replace` changes no other scanner, and no
  number under "Network" but its own. That the spare takes the old one's name is only tested.
- After a `sync`, the scanners that are running and online hold equally many of each device's records.
  That they're the same records, and that a `sync` always ends, is only tested.
- The record that's found for a void matches it and isn't a void, and no newer match still stands.
  One is found if any match stands. That it wasn't voided already is only tested.

And of scripts:
- In one that's accepted, no scanner, shelf or lot has a listed invisible character in its name.

No proof says that the program finishes, or that it doesn't panic.

## What's only tested
- Against a model that tries every ordering of small histories, with honest clocks and wrong ones,
  and with late records and without: the worst contradiction, whose times are ignored when some are
  wrong, that longer chains of facts add nothing to the known order, that some ordering reaches each
  end of a range, that the shortages shown account for as many boxes as any could, that a lot has no
  difference just when some ordering fits all its counts, that "no ordering fits" is printed just
  when the shortages and surpluses can't account for what's wrong, that a lot is marked for a
  recount if its last count fits no ordering, the printed quantities, and just whom each printed row
  awaits.
- Against comparing every pair of counts, in histories of 40 records: that skipping pairs for speed
  changes no shortage or surplus.
- Against a model with no network: which records each scanner reports on, as a script voids
  records, takes scanners offline, crashes, restarts and replaces them, and that it's refused just
  when that loses a record.
- Against the same work done with no mistakes: that voiding them gives the same report, apart from
  its corrections.
- Under random losses, repeats, delays and crashes: that every record reaches every scanner, that
  reports agree with the true stock, that with no thief every difference awaits somebody, and that
  more waiting at a script's end changes neither its report nor its refusal.
- With each listed invisible character at every position of a sample script: that it's refused and
  named, unless it's in a comment. With every other printable character: that a name may have it.
- By examples: the other reasons and the order of shelves to recount, the limit on the search for a fit,
  how long a day with a mistyped time takes, reading scripts and options, and the rest of the printing.

That all scanners end with the same report, and that no `replace` has lost a record, are checked on
every run. The disks are simulated, and a save is taken to be all or nothing.
