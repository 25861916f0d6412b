# Notes

## Open questions
- **May an ordering take the stock below zero?** We say yes. A count of 3 beside a withdrawal of 5
  gives -2..3. Such an ordering can also explain a shortage away, as by a withdrawal from a shelf
  that was just counted empty, and a dip below zero that a later receipt makes good isn't flagged.
  Ruling those orderings out would assume that every receipt was recorded.
- **What does a lot hold before its first count?** We say that it's unknown, and not zero. So a
  first count never shows a difference, and a lot with no count has no quantity.
- **What if no ordering fits a count, but some leave it short and others over?** We report an
  unexplained difference, and don't call it a shortage.
- **What if a time bound is plainly wrong,** because a record is dated before one that its scanner
  had seen? We can't tell which clock is at fault, so we ignore all the times of both scanners, on
  every shelf and for good. One typo can so turn exact quantities into ranges, and hide a shortage
  that only the times showed. We could ignore just the times that clash, and trust the rest.
- **May a clerk enter a movement late, with the time that it really happened?** We say no: that's a
  wrong time, as above. So after counts of 40 at 08:00 and 35 at 10:00, a withdrawal of 5 that's
  entered next and dated 09:00 goes on top of both, which gives 30 and a shortage of 5. We could
  allow both orders, which would give 30..35 and no shortage.
- **Should a scanner report a shortage while others may hold records that it lacks?** We say yes. A
  report uses just the records that its scanner holds, so a shortage goes away if a withdrawal that
  explains it arrives later. We could hold it back, or mark it, until every scanner has been heard
  from since the count.

## Rules that must always hold
1. A movement that's known to precede a count is never applied on top of it.
2. When the order is unknown, the quantity is a range of whole numbers that covers every possibility.
3. A shortage is reported only when no allowed ordering explains it.
4. The same missing boxes are never reported twice.
5. A saved record is never lost or applied twice, whatever is dropped, repeated or crashes.
6. Scanners that hold the same records print the same report.

## Other rules
- A record is made at the moment that the boxes are counted or moved, and so after all it had seen.
- Time bounds include both ends, so two records in the same minute aren't ordered by their times.
- A record holds from 0 to 4,294,967,295 boxes. Names are single words, compared exactly, so
  an invisible character such as a no-break space makes a different lot.
- A script's lines end with LF or CR LF. Any other line break between words is refused, even in a
  comment.
- A count is compared with any count known to precede it, so one withdrawal can't excuse two drops.
- Of shortages that may be about the same boxes, we print those that show the most boxes missing.
  The same goes for surpluses.
- "No ordering fits" names a whole run of counts, up to one whose turn is certain. A count that may
  lie within a printed shortage or surplus doesn't have to fit, but every other one does. If the
  search for a fit passes 100,000 steps, plus 20 for each record, the report says that it can't tell.
- A lot is worth recounting for the first of these that applies, and shelves are listed in the same
  order: a shortage, stock that may be below zero, counts that don't add up, a surplus, counts not
  fully checked, a quantity that's a range, or no count at all.
- A difference stays in the report for good, but stops asking for a recount once another count is
  known to follow it.
- A crashed scanner can't record, report or crash again until it's restarted. A restart doesn't
  bring an offline scanner online.
