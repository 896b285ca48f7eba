# monthend

monthend keeps a shop's sales and expenses, and lets the owner close a month while others are still
editing it. A closed month's totals never change, so later edits become linked adjustments in the next
open month. The books are a folder, which any number of commands may use at once, with no server.

Build it with `stet release -o out/monthend`, and put out/ on your PATH. Read the [warnings](#warnings)
before you use it on real books.

## Closing a month
A close sets a *barrier*, gives the transactions that were already touching the month a *grace period* to
finish, and then *seals* the month.
```sh
monthend books init
monthend books run --as owner <<END
begin
add s1 2026-11-05 sale bread 100.00 "market stall"
add e1 2026-11-30 expense rent 60.00
commit
END

# The bookkeeper is halfway through a transaction, so the close waits for her.
printf 'begin\nedit s1 amount=110\npause 3s\ncommit\n' | monthend books run --as bookkeeper &
sleep 1
monthend books close 2026-11 --grace 10s

# This comes after the close, so it's an adjustment in December.
printf 'begin\nedit s1 category=cake\nedit e1 date=2026-12-01\ncommit\n' | monthend books run
monthend books report 2026-11
```
Those commands print this, with your own time in the second line:
```text
committed #1
waiting for transactions in flight, until 2027-01-08T16:20:11.402718Z at most
committed #2
2026-11 is closed
committed #3, with adjustments in 2026-12
2026-11: closed
          recorded  adjustments  as closed  corrections  as corrected
  bread     110.00         0.00     110.00      -110.00          0.00
  cake        0.00         0.00       0.00       110.00        110.00
sales       110.00         0.00     110.00         0.00        110.00
  rent       60.00         0.00      60.00       -60.00          0.00
expenses     60.00         0.00      60.00       -60.00          0.00
net          50.00         0.00      50.00        60.00        110.00
```
*As closed* is what was *recorded* in the month, plus the *adjustments* that it booked for earlier
months. *As corrected* is what was recorded, plus the *corrections* that later months booked for it.

A month may be closed from 00:00 UTC on its first day, though records may be dated in the future.
Commands take *turns* to write, in the order that they began to wait, and one that's already waiting when
a close starts counts as earlier than that close.

## Warnings
**Closes**
- A close is for good. It trusts the machine's clock, and can't catch a slip to another month that has
  begun, even one that hasn't ended.
- A command that's still opening the books, or catching up on what others have saved, isn't yet waiting,
  so a close can pass it. One that's suspended, as by Ctrl-Z, may lose its place.

**Scripts**
- Don't save over a script while it runs, or it may commit a mix of both versions.

**Imports**
- Import exports in the order that they were made. An older one after a newer one counts as a revision back.
- The till mustn't reuse an id, since its new sale would count as a revision of the old one.
- A memo with a line break refuses its whole export. So does a byte-order mark in an id or a category, as
  joining two exports can leave. A mark at the file's very start is fine.
- In a column that's ignored, a lone `"` used as a ditto mark silently swallows the rows as far as the
  next one.

**Undos**
- An undo sees later changes only by comparing values. If someone has since typed the same value that the
  named transaction left, the undo overwrites it.
- Importing the same file again doesn't bring an undone import back, but undoing the undo does. So to
  mend a wrong import that you've undone, undo the undo first, and then import the corrected file.
- If you've already imported the corrected file, undo that import, and then the undo. Its rows are still
  remembered, so import the wrong file once more, and then the corrected one.

**The folder**
- Keep the books on a local disk.
- Books whose path ends in `/.` can be read but not written, so leave that ending off.
- To back up books that are in use, copy `head` and then `journal`. Try each backup with `report`, and
  always restore both files. Restoring a backup reopens the months that were closed since.
- Don't remove `holds/` while commands are running, or a close won't wait for their transactions. Don't
  put files in it either, since one can stop a close or a write until it's removed.
- A build from before `import` refuses books that have an import as damaged.

## Commands
| `monthend BOOKS …` | |
|-|-|
| `init` | Starts new books in the folder BOOKS. |
| `run [SCRIPT] [--as NAME]` | Runs a script, or standard input as it arrives. |
| `import FILE [--as NAME] [--prefer books\|file] [--dry-run]` | Imports the till's CSV export. |
| `undo NUMBER [--as NAME]` | Takes back the transaction with that number. |
| `close MONTH [--grace 30s]` | Closes a month. If it's interrupted, run it again. |
| `report [MONTH]` | Shows a month's totals, or every month's and their reconciliation. |
| `records [MONTH]` | Lists the records as corrected. |
| `snapshot MONTH` | Lists a closed month's records as closed. |
| `adjustments [MONTH]` | Lists the adjustments that were booked in a month or made to it. |
| `history ID` | Lists every change to a record. |

The exit code is 1 for a refusal, 2 for a wrong command line or a missing file, and 3 for trouble with the
disk or the output. It's 4 if someone else changed a script's record first, and you can then try again.
NOTES.md has the finer rules.

### Scripts
A script has one statement on each line, with words quoted as in a shell. Lines that start with `#` are
comments. It stops at its first failure, and keeps its earlier commits.

| Statement | |
|-|-|
| `begin`, `commit`, `rollback` | Every change has to be inside a transaction. |
| `add ID DATE KIND CATEGORY AMOUNT [MEMO]` | KIND is `sale` or `expense`. A refund is a negative amount. |
| `edit ID FIELD=VALUE…` | The fields are `date`, `kind`, `category`, `amount` and `memo`. |
| `delete ID` | This removes a record. |
| `pause 2s` | This waits, leaving any transaction in flight. |

An `add` is refused if its memo reads as an amount and has no quotes, since `rent 1 250.00` probably has
a stray space. If it's really a memo, write `"4711"`. Edits and imports need no such quotes.

### Imports
An import is one transaction. The export is UTF-8 CSV, whose header names `id`, `date`, `kind`,
`category`, `amount` and `memo` once each, in any order. Other columns are ignored, and values are read
as in `add`. The books remember the row last imported for each id, so that exports can overlap:
- An id that the books have never had is added. Records that the file omits are left alone.
- A row that equals the remembered one changes nothing, even if its record was edited or deleted since.
- Otherwise, each field that differs from the remembered row is set in the record. It *clashes* if the
  record's value is neither the remembered one nor the new one. In a record that was never imported,
  each field that differs clashes. A deleted record clashes too.

A bad header, a bad row or a clash refuses the whole import, and each is listed on standard error.
`--prefer books` instead keeps each clashing field or deletion. `--prefer file` takes the row's value, or
restores the deleted record, which counts as added. Either way the row is remembered, so the clash
doesn't come back. `--dry-run` gives the counts or the refusal, and saves nothing.

Each row whose record is left deleted is listed on standard error too, as `line 2: record t1 stays
deleted`, and counts as unchanged.

### Undos
An undo is a new transaction, which puts each record that the named one changed back as it was just
before. If they're all back already, it says `nothing to commit`. To later imports, it's an edit by hand.

Any transaction may be named, however old, but an undo that would lose a later change is refused whole,
and lists the records in its way. `history ID` shows their changes. Undo the later transactions first,
newest first, or put those records back by hand.

## The files
`journal` has a line of JSON for each commit, barrier and seal, and `head` has the size and checksum of
the part that counts. Each saved head is also added to the journal as a *receipt*, so an older `head`
can't hide later events. `holds/` has only locks.

Each command replays the whole journal, and refuses the books if its checksum or a sealed total is wrong.
With a million records, a report takes up to about 1.5s and 500 MB if a script added them, or 2.5s and
900 MB if they were imported.

## What's proved, and what's only tested
A transaction *holds* the months that it's working on, so that a close waits for it.

These rules are proved of the books, whatever commits and closes they're given:
- A closed month never reopens, and its totals as closed never change. Nor does its snapshot, which has
  exactly the records that were dated in it at its seal.
- Across all months, each category's total with adjustments equals that of the corrected records. Each
  month's total as corrected is that of the records now dated in it. The entries behind `adjustments`
  and `history` add up to the same figures.
- A commit makes all of its changes and no others, or changes nothing. It falls entirely before or after
  a close, and its adjustments go only to the next open month. The history only grows.
- A commit is accepted unless a record differs from what its writer saw, or a close holds it back. That
  happens exactly if it touches the closing month or an earlier one, and either held no such
  month or missed the deadline.
- Months close only in the order that NOTES.md gives, with the right totals, and a deadline can't be put off.

These are proved of the commands:
- A close starts only if its month has begun, and one that's refused at its start saves nothing. It seals
  the month only if nobody was found holding it, or the grace period has ended.
- An `add`, `edit` or `delete` does what it says to the transaction's copy of the record, and a commit
  saves exactly the transaction's changes.
- An import changes records just as the rules above say, going by the books as they are when it's saved,
  in one commit that also remembers its rows. Without `--prefer file`, it brings back no deleted record,
  and changes a field only if that still has the remembered value. Repeating it straight away saves
  nothing, and a dry run never saves anything.
- The rows that an import picks out as staying deleted are exactly those that it leaves with no record.
  No imported id or category has a byte-order mark.
- An undo puts back every record that the named transaction changed, in one commit that changes nothing
  else. It overwrites only values that are as that transaction left them.
- A report's rows, subtotals, net and reconciliation have the right amounts.
- A commit, a barrier or a seal is saved only if the books accept it, in a form that reads back the same.
  The journal is synced before `head` is replaced.

These are only tested:
- Reading a command line, a script, a CSV file or the journal is only tested, and so is finding a
  script's record in the books. So are messages, listings, and a report's layout and choice of months.
- That the locks keep commands apart, give everyone a turn and show who holds a month is tested on a
  simulated machine and on real processes. So are waiting at a barrier and resuming a close.
- That the files survive power cuts, failing disks and an older `head` is tested on a simulated machine.
  Kills are also tried on real processes.
- Drawn mixes of scripts, imports, undos and closes are compared with a plain model, in every report and
  listing.

`stet prove --list-claims` lists every claim. src/scenes/ has the tests of whole commands, with a file for
each subject, and test/ has those on real processes. `stet test --scripts` runs them all.
