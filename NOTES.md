# Notes

## Rules that must always hold
1. A closed month stays closed, and its reported totals never change by a cent, whatever the clock says.
2. Each transaction falls entirely before or entirely after a close.
3. Across all months, the totals with adjustments equal the totals of the corrected records exactly.
4. Someone who was already working on a month, and commits within the grace period, gets into that
   month. So does a script's transaction, an import or an undo that was waiting for its turn when the
   close was started, unless it's suspended. Nobody who comes after the barrier does. A commit is timed
   when its turn to write comes, so waiting counts against the grace period.
5. No close ever starts on a month that hasn't begun, and a refused close leaves the books as they were.
   One that has started can always be finished, whatever crashes and whatever the clock says.
6. Whatever crashes, a script's transaction, an import with its remembered rows, an undo or a close is
   never half saved, and is never lost once it has been reported. An undone transaction stays in the
   history.
7. Damaged books are refused, and never reported as if they were whole.
8. Nobody's edit is silently overwritten by someone who hadn't seen it. So an undo can't be forced over
   later work, and is refused whole, whoever made that edit. Edits are compared by their values, so one
   that leaves a record just as the other expects it goes unnoticed.
9. Without `--prefer file`, no import overwrites a correction made by hand, or brings back a deleted
   record. A correction is a field that differs from the remembered row, or any field if there's none.
   So once the till has agreed with a correction, its next revision of that field applies without a clash.
10. Repeating the last successful import changes nothing, whatever was edited or closed in between.
11. No import succeeds and leaves a row's record deleted without saying so.
12. After an undo succeeds, every record that the named transaction changed is exactly as it was before
    that transaction. No other record changes, and nor does any remembered row.
13. A command that's suspended while it waits for its turn costs each other command a few seconds at
    most, however many transactions that has. The exception is a close that waits for it by rule 4.

## Other rules

### Turns
- A waiting command that leaves its turn unused for 1.5s while another waits is taken to be suspended,
  and loses its place. When it's resumed, it goes to the back of the line.
- A command that's suspended in mid-write keeps all other writers and closes waiting, past any grace
  period, until it's resumed or killed. One of them says so after 10s.

### Who a close waits for
- A script's transaction touches a month from its first `add`, `edit` or `delete` of a record that's
  dated in it, before or after the change. `begin` alone touches nothing. Editing a closed month touches
  the next open one too, since that books the adjustment.
- A script's transaction that gets a turn between a close's start and its barrier counts as touching
  that month, since its next statement might. So the close waits for it, even if it turns out to change
  only later months. A close starts when its program begins to run, before it opens the books.
- Any other transaction that first touches a month after its barrier waits at `commit` for the seal. One
  that touches only later months never waits.
- A transaction that outlasts the grace period commits after the close, as adjustments.
- An import or an undo meets a close as a script does. It's worked out when its turn to write comes, and
  from then on touches the months of the records that it has to change. If a barrier holds it back, it's
  worked out afresh after the seal, so it never exits with code 4. An edit made while it waited may then
  stop an undo, or cause a clash, which `--prefer` settles like any other. A close that it finished stays
  finished.
- A close doesn't wait for a dry run, or for a writer that has died or rolled back.
- If the closer dies, the barrier stands, and a writer who is waiting on it finishes the close.

### Closes
- A close covers all earlier months too. It's refused if an earlier open month has a total that isn't
  zero. After the first close, it's also refused if it passes over months to reach an empty one.
  9999-12 can't be closed. A transaction in flight in any month that the close covers is drained, and
  may still touch the others.
- If a month hasn't begun and is also out of order, the refusal says that it hasn't begun.
- A resumed close keeps its deadline. `--grace` can bring that forward, and never extends it. A grace
  period is at most a year, and goes by the machine's clock.
- Closing a closed month succeeds and changes nothing, whatever the date.

### Records and adjustments
- A record that's added with a date in a closed month is an adjustment, as is any edit to one, even
  of its memo. An edit that changes nothing isn't listed.
- A record that's moved from a closed month to an open one is an adjustment only for the closed half.
  It then counts as an ordinary record of its new month.
- Ids and categories are compared exactly, with their case. A deleted record's id can be used again.
- Amounts are whole cents in one currency, and are never rounded. `1.000` is 1.00, and `1e3` is 1000.00.
- `history` and `adjustments` give the day of a commit in UTC.

### Scripts
- A memo reads as an amount if `add` would take it as one, so `000` and `1e3` do, but not `250,00`. A
  backslash doesn't count as quoting it.
- A script that ends inside a transaction fails, and that transaction is rolled back.

### Imports
- An export's column names are compared exactly, and no cell is trimmed. A line of spaces is blank, but
  a line of commas is a row.
- A bad row is listed once, as `line N: reason`, by the line that it starts on and with its first fault.
  Of rows that share an id, all but the first are bad. The good rows' clashes are listed after the bad rows.
- The rows that stay deleted are listed by a dry run too, and come last in a refusal for clashes, where a
  clashing row is listed only as a clash. An import that's refused only for bad rows doesn't list them.
- If standard error can't take the list of rows that stay deleted, the import stops with exit code 3,
  though it has been saved.
- An import that changes only remembered rows touches no month, isn't listed by `history`, and leaves
  nothing to undo.
- A remembered row belongs to its id, so it also applies to a record that was deleted and added again by
  hand. The books have never had an id that was only added and deleted within one transaction.

### Undos
- A later edit doesn't stop an undo if that edit was taken back, or only restored some of the old values,
  since nothing is then lost.
- A refused undo names the transaction that last changed each record in its way, and whose it was.
- An undo ignores a record that the transaction left as it found it.
- An undo's NUMBER is any count of digits, with an optional sign. So `0` and `-1` are numbers that no
  transaction has, while `#2` and `2.0` are wrong command lines.

### Crashes and backups
- After a kill or exit code 3, the last transaction may have been saved without being reported.
  `history` shows whether it was.
- A commit that's saved is reported as committed, even if its receipt can't be written.
- An older `head` that's put back by itself loses nothing, though a command that's running at the time
  may stop with exit code 3. An event whose receipt was lost to a crash or a failing disk, or that was
  saved before there were receipts, relies on the head alone until the next write.
- An older `head` and `journal` together are an older backup, and are read as one.
