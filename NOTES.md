# Notes

## Open questions about the spec
- **What happens to a transaction that outlasts the grace period?** Its work is kept: it commits
  after the close, as adjustments. The other reading is to abort it.
- **Is a record that's moved from a closed month into an open one an adjustment in both?** Only
  the half that concerns the closed month is. The record then counts as an ordinary one of its new
  month.
- **Can a month be closed before it has ended?** It can. The calendar isn't consulted. Months
  close in order, which refuses most mistyped years, but not a first close with no totals before it:
  on new books, `close 2072-01` closes 45 years for good. The alternative is to refuse a month that
  hasn't begun, or hasn't ended.
- **Does waiting for the disk count against the grace period?** It does. A commit is timed when its
  turn to write comes, so one that's asked for in time can fall after the close, behind someone
  else's long write. The alternative lets a close run past its deadline.
- **Should a close give up on a command that's suspended in mid-write, as by Ctrl-Z?** It waits, past
  any grace period, as do all other writers, until that command is resumed or killed. One of them says
  so after 10s. The alternative is to stop with exit code 3, since going ahead isn't safe.
- **Should a commit fail if it's saved but its receipt can't be written?** It's reported as
  committed, so an older `head` that's put back before the next write would silently lose it. The
  alternative is exit code 3 for a transaction that was saved.

## Rules that must always hold
1. A closed month's reported totals never change by a cent.
2. Each transaction falls entirely before or entirely after a close.
3. Across all months, the totals with adjustments equal the totals of the corrected records exactly.
4. Someone who was already working on a month, and commits within the grace period, gets into that
   month. Nobody who comes later does.
5. A transaction that was reported as committed is never lost, and none is ever half saved, whatever
   crashes. The same goes for a close, which can always be finished.
6. Nobody's edit is silently overwritten by someone who hadn't seen it.
7. Damaged books are refused, and never reported as if they were whole.

## Other rules
- A transaction touches a month from its first `add`, `edit` or `delete` of a record that's dated in
  it, before or after the change. `begin` alone touches nothing. Editing a closed month touches the
  next open one too, since that books the adjustment.
- Writers take turns. Two of them alternate, and among more, chance decides who's next.
- A transaction that first touches a month after its barrier waits at `commit` for the seal. One that
  touches only later months never waits.
- A close doesn't wait for a writer that has died or rolled back.
- If the closer dies, the barrier stands, and a writer who is waiting on it finishes the close.
- A resumed close keeps its deadline. `--grace` can bring that forward, and never extends it. A grace
  period is at most a year, and goes by the machine's clock.
- Closing a closed month succeeds and changes nothing.
- A close covers all earlier months too. It's refused if an earlier open month has a total that isn't
  zero. After the first close, it's also refused if it passes over months to reach an empty one.
  9999-12 can't be closed. A transaction in flight in any month that the close covers is drained, and
  may still touch the others.
- A record that's added with a date in a closed month is an adjustment, as is any edit to one, even
  of its memo. An edit that changes nothing isn't listed.
- Ids and categories are compared exactly, with their case. A deleted record's id can be used again.
- Records conflict by their contents, so one that was changed and then changed back doesn't.
- Amounts are whole cents in one currency, and are never rounded. `1.000` is 1.00, and `1e3` is 1000.00.
- `history` and `adjustments` give the day of a commit in UTC.
- A script that ends inside a transaction fails, and that transaction is rolled back.
- After a kill or exit code 3, the last transaction may have been saved without being reported.
  `history` shows whether it was.
- An older `head` that's put back by itself loses nothing, since each event has a receipt in the
  journal. A command that's running at the time may stop with exit code 3. An event whose receipt was
  lost to a crash or a failing disk, or that was saved before there were receipts, relies on the head
  alone until the next write.
- An older `head` and `journal` together are an older backup, and are read as one.
