# Notes

## Open questions about the spec
- Should a close give up on a suspended transaction that has already touched its month? Say that a
  script's `add` went through, and it's then suspended while its `commit` waits. By rule 4 it gets in if
  it's resumed in time, so for now the close waits out its grace period, which is more than the few
  seconds of rule 16. Killing the script, or closing again with a shorter `--grace`, ends the wait.

## Rules that must always hold
1. A closed month's reported totals never change by a cent.
2. Each transaction falls entirely before or entirely after a close.
3. Across all months, the totals with adjustments equal the totals of the corrected records exactly.
4. Someone who was already working on a month, and commits within the grace period, gets into that
   month. So does a script's transaction, an import or an undo that was waiting for its turn when the
   close was started, unless it's suspended. Nobody who comes after the barrier does. A commit is timed
   when its turn to write comes, so waiting counts against the grace period.
5. A transaction that was reported as committed is never lost, and none is ever half saved, whatever
   crashes. The same goes for a close, which can always be finished.
6. Nobody's edit is silently overwritten by someone who hadn't seen it. That goes for an undo too. Edits
   are compared by their values, so one that leaves a record just as the other expects it goes unnoticed.
7. Damaged books are refused, and never reported as if they were whole.
8. No close ever starts on a month that hasn't begun, and a refused close leaves the books as they were.
9. Whatever the clock says later, a closed month stays closed with the same totals, and a close that
   has started can be finished.
10. Without `--prefer file`, no import overwrites a correction made by hand, or brings back a deleted
    record. A correction is a field that differs from the remembered row, or any field if there's none.
11. Repeating the last successful import changes nothing, whatever was edited or closed in between.
12. An import's records and remembered rows are saved together or not at all, whatever crashes.
13. Once the till has agreed with a correction, its next revision of that field applies without a clash.
14. After an undo succeeds, every record that the named transaction changed is exactly as it was before
    that transaction. No other record changes, and nor does any remembered row.
15. An undo is saved whole or not at all, and the transaction that it takes back stays in the history.
16. A command that's suspended while it waits for its turn costs each other command a few seconds at
    most, however many transactions that has. The exception is a close that waits for it by rule 4.
17. No import succeeds and leaves a row's record deleted without saying so.
18. An undo can't be forced over later work. It's refused whole, whoever made the later edit.
19. Existing books still open, with the same figures.

## Other rules
- A transaction touches a month from its first `add`, `edit` or `delete` of a record that's dated in
  it, before or after the change. `begin` alone touches nothing. Editing a closed month touches the
  next open one too, since that books the adjustment.
- Writers and closes take turns, in the order that they began to wait.
- A waiting command that leaves its turn unused for 1.5s while another waits is taken to be suspended,
  and loses its place. When it's resumed, it goes to the back of the line.
- A script's transaction that gets a turn between a close's start and its barrier counts as touching
  that month, since its next statement might. So the close waits for it, even if it turns out to change
  only later months. A close starts when its program begins to run, before it opens the books.
- Any other transaction that first touches a month after its barrier waits at `commit` for the seal. One
  that touches only later months never waits.
- A transaction that outlasts the grace period commits after the close, as adjustments.
- A close doesn't wait for a writer that has died or rolled back.
- A close waits for a command that's suspended in mid-write, as by Ctrl-Z, past any grace period, until
  that command is resumed or killed. So do all other writers, and one of them says so after 10s.
- If the closer dies, the barrier stands, and a writer who is waiting on it finishes the close.
- A resumed close keeps its deadline. `--grace` can bring that forward, and never extends it. A grace
  period is at most a year, and goes by the machine's clock.
- Closing a closed month succeeds and changes nothing, whatever the date.
- If a month hasn't begun and is also out of order, the refusal says that it hasn't begun.
- A close covers all earlier months too. It's refused if an earlier open month has a total that isn't
  zero. After the first close, it's also refused if it passes over months to reach an empty one.
  9999-12 can't be closed. A transaction in flight in any month that the close covers is drained, and
  may still touch the others.
- A record that's added with a date in a closed month is an adjustment, as is any edit to one, even
  of its memo. An edit that changes nothing isn't listed.
- A record that's moved from a closed month to an open one is an adjustment only for the closed half.
  It then counts as an ordinary record of its new month.
- Ids and categories are compared exactly, with their case. A deleted record's id can be used again.
- Records conflict by their contents, so one that was changed and then changed back doesn't.
- Amounts are whole cents in one currency, and are never rounded. `1.000` is 1.00, and `1e3` is 1000.00.
- A memo reads as an amount if `add` would take it as one, so `000` and `1e3` do, but not `250,00`. A
  backslash doesn't count as quoting it.
- `history` and `adjustments` give the day of a commit in UTC.
- A script that ends inside a transaction fails, and that transaction is rolled back.
- After a kill or exit code 3, the last transaction may have been saved without being reported.
  `history` shows whether it was.
- A commit that's saved is reported as committed, even if its receipt can't be written.
- An older `head` that's put back by itself loses nothing, since each event has a receipt in the
  journal. A command that's running at the time may stop with exit code 3. An event whose receipt was
  lost to a crash or a failing disk, or that was saved before there were receipts, relies on the head
  alone until the next write.
- An older `head` and `journal` together are an older backup, and are read as one.
- An import works its rows out when its turn to write comes, and touches its months from then on. If a
  barrier holds it back, it works them out afresh after the seal, so it never exits with code 4. An edit
  made while it waited may then clash, and `--prefer` settles that clash like any other.
- An import that changes only remembered rows touches no month, and isn't listed by `history`.
- A remembered row belongs to its id, so it also applies to a record that was deleted and added again by
  hand. The books have never had an id that was only added and deleted within one transaction.
- An export's column names are compared exactly, and no cell is trimmed. A line of spaces is blank, but
  a line of commas is a row.
- A bad row is listed once, by the line that it starts on, with its first fault. Of rows that share an
  id, all but the first are bad. The good rows' clashes are listed after the bad rows, and
  the rows that stay deleted come last. An import that's refused only for bad rows doesn't list those.
- If standard error can't take the list of rows that stay deleted, the import stops with exit code 3,
  though it has been saved.
- A byte-order mark is allowed in an export's memos and ignored columns, and in a script's ids and
  categories.
- An undo judges later work by the records' contents. A later edit doesn't stop it if that was taken
  back, or only restored some of the old values, since nothing is then lost.
- A record that a transaction left as it found it doesn't count as changed, so its undo ignores that
  record. Undoing an import that changed only remembered rows has nothing to commit.
- An undo is worked out when its turn to write comes, and touches only the months of the records that it
  has to change. If a barrier holds it back, it's worked out afresh after the seal, so it never exits with
  code 4. An edit made while it waited may then stop it, and a close that it finished stays finished.
- An undo's NUMBER is any count of digits, with an optional sign. So `0` and `-1` are numbers that no
  transaction has, while `#2` and `2.0` are wrong command lines.
