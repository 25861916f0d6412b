# Notes

## Rules that must always hold
1. A movement that's known to precede a count is never applied on top of it.
2. When the order is unknown, the quantity is a range of whole numbers that covers every possibility.
3. A shortage is reported only when no allowed ordering explains it.
4. The same missing boxes are never reported twice.
5. A saved record is never lost or applied twice, whatever is dropped, repeated or crashes.
6. Scanners that hold the same records print the same report, except that none awaits itself. A spare
   may await a scanner that it replaced, for the sake of rule 8.
7. None of the invisible characters that README.md lists gets into the name of a scanner, a shelf or
   a lot.
8. If all clocks are right, no ordinary record that any scanner has already made can explain away a
   shortage that awaits nobody. A late record or a void can.
9. A voided record has no effect on quantities, differences, recounts or ignored times. Rules 1 to 4
   and 8 leave it out.
10. No late or voided record that a report holds is missing from "Corrections".
11. What a late record had seen says nothing about its order, and never contradicts its time. It
    still precedes each ordinary record that had seen it.
12. After a `sync`, a spare that's running and online holds the same records as each other scanner
    that is.
13. A repeated count, with the same scanner, boxes and time, is never itself a recount, but it's a
    record in every other way. So it can get times ignored, or change the differences and which counts
    follow them, and a mark for a recount may then go.
14. A script is refused for a lost record only if waiting couldn't save it.

## Other rules
### Quantities and differences
- A lot's stock is unknown before its first count. So a first count never shows a difference, and a
  lot with no count has no quantity.
- Time bounds include both ends, so two records in the same minute aren't ordered by their times.
- An ordering may take the stock below zero, even one that explains a shortage away. A count of 3
  beside a withdrawal of 5 gives -2..3.
- A count is compared with any count known to precede it, so one withdrawal can't excuse two drops. Of
  shortages that may be about the same boxes, those that show the most boxes missing are printed. The
  same goes for surpluses.
- A count that's short in some orderings and over in the rest isn't a shortage, but gives "no ordering
  fits". That names a whole run of counts, up to one whose turn is certain. A count that may lie within
  a printed shortage or surplus doesn't have to fit, but every other one does. If the search for a fit
  passes 100,000 steps, plus 20 for each record, the report says that it can't tell.
- A lot is worth recounting for the first of these that applies, and shelves are listed in the same
  order: a shortage, stock that may be below zero, counts that don't add up, a surplus, counts not
  fully checked, a quantity that's a range, or no count at all.

### Scanners and spares
- A crashed scanner can't record, report or crash again until it's restarted or replaced. A restart
  doesn't bring an offline scanner online.
- Any running scanner may void any record that it holds, even while the record's maker has crashed.
- A spare's records count as entered after the old scanner's, in "Corrections" and for a void. But they
  aren't known to follow those, unless they had seen them or their times say so.
- Packets that are on their way outlast a `replace`, and those for the old scanner go to the spare.

### Scripts
- A record holds from 0 to 4,294,967,295 boxes. Names are single words, compared exactly.
- A script's lines end with LF or CR LF. Any other line break between words is refused, even in a
  comment.
- An invisible character isn't a space, so a line with one before its `#` isn't a comment.
- Of the mistakes in a line, a wrong line break is named first, and an invisible character next.
- The whole script is read before it's played, so any other mistake in it is named ahead of a void that
  has no record to cancel. A `replace` that loses a record is named last of all, and if several threw
  away a record that ends up lost, it's the last of them.
