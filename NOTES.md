# Notes

## Open questions about the spec
- **What happens to a transaction that outlasts the grace period?** Its work is kept: it commits
  after the close, as adjustments. The other reading is to abort it.
- **Is a record that's moved from a closed month into an open one an adjustment in both?** Only
  the half that concerns the closed month is. The record then counts as an ordinary one of its new
  month.
- **Can a month be closed before it has ended?** It can. The calendar isn't consulted, but months
  close in order, so a mistyped year is refused.

## Rules that must always hold
1. A closed month's reported totals never change by a cent.
2. Each transaction falls entirely before or entirely after a close.
3. Across all months, the totals with adjustments equal the totals of the corrected records exactly.
4. Someone who was already working on a month, and commits within the grace period, gets into that
   month. Nobody who comes later does.
5. A transaction that was reported as committed is never lost, and none is ever half saved, whatever
   crashes. The same goes for a close, which can always be finished.
6. Nobody's edit is silently overwritten by someone who hadn't seen it.
7. Damaged books are refused, and never reported as if they were whole.
