# Notes

## Open questions
- **May an ordering take the stock below zero?** We say yes. A count of 3 beside a withdrawal of 5
  gives -2..3. Ruling that ordering out would assume that every receipt was recorded.
- **What does a lot hold before its first count?** We say that it's unknown, and not zero. So a
  first count never shows a difference, and a lot with no count has no quantity.
- **What if no ordering fits a count, but some leave it short and others over?** We report an
  unexplained difference, and don't call it a shortage.
- **What if a time bound is plainly wrong,** because a record is dated before one that its scanner
  had seen? We can't tell which clock is at fault, so we ignore all the times of both scanners.

## Rules that must always hold
1. A movement that's known to precede a count is never applied on top of it.
2. When the order is unknown, the quantity is a range of whole numbers that covers every possibility.
3. A shortage is reported only when no allowed ordering explains it.
4. The same missing boxes are never reported twice.
5. A saved record is never lost or applied twice, whatever is dropped, repeated or crashes.
6. Scanners that hold the same records print the same report.
