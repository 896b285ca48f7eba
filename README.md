# monthend

A transactional store for a shop's sales and expenses, which can close a month while others are still
editing it. A close sets a barrier, gives the transactions that were already touching the month a
grace period to finish, and seals a snapshot. Later edits become linked adjustments in the next open
month. Any number of commands may use one folder of books at once, and there's no server.

Build it with `stet release -o out/monthend`, and put out/ on your PATH.

## Closing a month mid-edit
```sh
monthend books init
monthend books run --as owner <<END
begin
add s1 2027-01-05 sale bread 100.00 "market stall"
add e1 2027-01-31 expense rent 60.00
commit
END

# The bookkeeper is halfway through a transaction, so the close waits for her.
printf 'begin\nedit s1 amount=110\npause 3s\ncommit\n' | monthend books run --as bookkeeper &
sleep 1
monthend books close 2027-01 --grace 10s

# This comes after the close, so it's an adjustment in February.
printf 'begin\nedit s1 category=cake\nedit e1 date=2027-02-01\ncommit\n' | monthend books run
monthend books report 2027-01
```
```text
2027-01: closed
          recorded  adjustments  as closed  corrections  as corrected
  bread     110.00         0.00     110.00      -110.00          0.00
  cake        0.00         0.00       0.00       110.00        110.00
sales       110.00         0.00     110.00         0.00        110.00
  rent       60.00         0.00      60.00       -60.00          0.00
expenses     60.00         0.00      60.00       -60.00          0.00
net          50.00         0.00      50.00        60.00        110.00
```
*As closed* is what was *recorded* in the month, plus the *adjustments* that it booked for earlier
months. *As corrected* is what was recorded, plus the *corrections* that later months booked for it.

Commands take turns to write, in the order that they began to wait. A transaction, an import or an undo
that's already waiting for its turn when a close is started counts as earlier than that close. **A
command that's still opening the books isn't yet waiting,** and nor is one that's catching up on what
others have saved. One that's suspended, as by Ctrl-Z, may lose its place, and goes on when it's resumed.

## Importing the till's exports
```sh
monthend shop init
cat > till.csv <<END
id,date,kind,category,amount,memo
t1,2027-01-05,sale,bread,100,"stall, north"
END
monthend shop import till.csv --as importer
printf 'begin\nedit t1 category=cake\ncommit\n' | monthend shop run --as bookkeeper

# The next export revises t1's amount. The record gets that, and keeps the bookkeeper's category.
cat > till.csv <<END
id,date,kind,category,amount,memo
t1,2027-01-05,sale,bread,105,"stall, north"
t2,2027-01-06,sale,bread,40,
END
monthend shop import till.csv --as importer
```
```text
1 added, 1 updated, 0 unchanged
committed #3
```
**Import exports in the order that they were made. An older export after a newer one counts as a
revision back.** `--dry-run` gives the counts or the refusal first, and saves nothing. **The till mustn't
reuse an id,** since its new sale would count as a revision of the old one.

The file is UTF-8 CSV. Its header names those six columns once each, in any order, and others are
ignored. Values are read as in `add`, so **a memo with a line break refuses its export.** So does a
byte-order mark in an id or a category, as joining two exports can leave. A mark at the file's very start
is fine. The books remember the row last imported for each id:
- An id that the books have never had is added. Records that the file omits are left alone.
- A row that equals the remembered one changes nothing, even if its record was edited or deleted since.
- Otherwise, each field that differs from the remembered row is set in the record. It *clashes* if the
  record's value is neither the remembered one nor the new one. In a record that was never imported,
  each field that differs clashes. A deleted record clashes too.
- So once the till has agreed with a correction, its next revision of that field applies without a clash.

A bad header, a bad row or a clash refuses the whole import, and each is listed on standard error as
`line N: reason`. `--prefer books` instead keeps each clashing field or deletion. `--prefer file` takes
the row's value, or restores the deleted record, which counts as added. Either way the row is
remembered, so the clash doesn't come back. An import is one transaction, and meets a close as a script
does.

Each row whose record is left deleted is listed on standard error, as `line 2: record t1 stays deleted`,
and counts as unchanged. A dry run lists them too. So does an import that's refused for clashes, where a
clashing row is listed only as a clash.

## Taking back a transaction
`undo NUMBER` puts each record that a transaction changed back as it was just before: an added record is
deleted, a deleted one comes back, and an edited one gets its old values. The undo is one new
transaction, which meets a close as a script does, and both stay in the history. If the records are all
as they were already, it says `nothing to commit`.

To later imports, an undo is an edit by hand, and it changes no remembered row. **So importing the same
file again doesn't bring an undone import back, but undoing the undo does.**
```sh
monthend stall init
monthend stall import till.csv  # the export above
monthend stall undo 1 --as owner
monthend stall import till.csv  # t1 and t2 stay deleted
monthend stall undo 2           # they're back
```
```text
2 added, 0 updated, 0 unchanged
committed #1
committed #2
line 2: record t1 stays deleted
line 3: record t2 stays deleted
0 added, 0 updated, 2 unchanged
nothing to commit
committed #3
```
**So to mend a wrong import that you've undone, undo the undo first, and then import the corrected file.**
If you've already imported the corrected file, undo that import, and then the undo. Its rows are still
remembered, so import the wrong file once more, and then the corrected one.

Any transaction may be named, however old, but **an undo that would lose a later change to one of its
records is refused whole.** Standard error lists each such record, as in `record t1 was last changed in
#4, by bookkeeper`, and `history t1` shows all of its changes. Undo the later transactions first, newest
first, or put those records back by hand.

An undo sees later changes only by comparing values. **If someone has since typed the same value that
the named transaction left, the undo goes ahead and overwrites it.**

## Commands
| `monthend BOOKS …` | |
|-|-|
| `init` | Starts new books in the folder BOOKS. |
| `run [SCRIPT] [--as NAME]` | Runs a script, or standard input as it arrives. |
| `import FILE [--as NAME] [--prefer books\|file] [--dry-run]` | Imports the till's CSV export. |
| `undo NUMBER [--as NAME]` | Takes back the transaction with that number. |
| `close MONTH [--grace 30s]` | Closes a month for good. If it's interrupted, run it again. |
| `report [MONTH]` | Shows a month's totals, or every month's and their reconciliation. |
| `records [MONTH]` | Lists the records as corrected. |
| `snapshot MONTH` | Lists a closed month's records as closed. |
| `adjustments [MONTH]` | Lists the adjustments that were booked in a month or made to it, each with its record and transaction. |
| `history ID` | Lists every change to a record. |

A close of a month that hasn't begun is refused, and saves nothing. A month begins at 00:00 UTC on its
first day, and from then on it may be closed, even before it ends. This rule trusts the machine's
clock, and can't catch a slip to another month that has begun. It only concerns starting a close: on
any date, a closed month stays closed, and a close that has started can be finished. Records may be
dated in the future.

A script has one statement on each line, with words quoted as in a shell. Lines that start with `#`
are comments. **Don't save over a script while it runs,** or it may commit a mix of both versions.

| Statement | |
|-|-|
| `begin`, `commit`, `rollback` | Every change has to be inside a transaction. |
| `add ID DATE KIND CATEGORY AMOUNT [MEMO]` | KIND is `sale` or `expense`. A refund is a negative amount. |
| `edit ID FIELD=VALUE…` | The fields are `date`, `kind`, `category`, `amount` and `memo`. |
| `delete ID` | |
| `pause 2s` | Waits, leaving any transaction in flight. |

An `add` is refused if its memo reads as an amount and has no quotes, since `rent 1 250.00` probably has
a stray space. If it's really a memo, write `"4711"` or `'4711'`. Edits and imports need no such quotes.

The exit code is 1 if a statement, an import, an undo or a close was refused, 2 for a wrong command line
or a missing file, 3 for trouble with the disk or the output, and 4 if someone else changed a script's
record first, so that the transaction can be tried again. A script stops at its first failure, and keeps
its earlier commits.

## The files
`journal` has a line of JSON for each commit, barrier and seal, and `head` has the size and checksum
of the part that counts. Each saved head is also added to the journal as a receipt, so an older `head`
can't hide later events. To back up books that are in use, copy `head` and then `journal`, and always
restore both. **Try each backup with `report`. Restoring one reopens the months that were closed since.**
Keep the books on a local disk. An import's remembered rows are in its commit's line, which a build from
before `import` refuses as damaged.

`holds/` has only locks. Don't remove it while commands are running, or a close won't wait for their
transactions. Don't put files in it either, since one can stop a close or a write until it's removed.

Each command replays the whole journal. With a million records, a report takes under a second and
about 600 MB.

## What's proved, and what's only tested
Each command builds the books from the journal's *events*: its commits, barriers and seals. Commands
take *turns* to write. A transaction *holds* the months that it's working on, so that a close waits for
it.

The proofs stop short of input, output and the machine. **Reading a command line, a script, a CSV file
or the journal is only tested.** So are messages and listings, with the transaction numbers in them,
and that the files survive a crash and the locks keep commands apart.

These are proved of the books, whatever the events.

**Closed months**
- A closed month never reopens, and its totals as closed never change, in any category or subtotal.
  Nor does its snapshot, which has exactly the records that were dated in it at its seal.
- A barrier is accepted exactly if its month may close next, by the order in NOTES.md. A close that's
  under way can't have its deadline put off.
- A seal is accepted exactly if its month has a barrier and its totals are right. It closes no later
  month.

**Totals**
- Across all months, each category's total with adjustments equals that of the corrected records.
  Each month's total as corrected is that of the records now dated in it.
- The entries and reversals behind `adjustments` and `history` add up to every category's figures in
  every month.

**Commits**
- A commit makes all of its changes and no others, or changes nothing. It falls entirely before or
  entirely after a close, and its adjustments go only to the next open month.
- A commit is accepted unless a record differs from what its writer saw, or a close holds it back. A
  close holds it back exactly if it touches the closing month or an earlier one, and either held no such
  month or missed the deadline. It then waits for the seal. That wait, and working out who held a
  month, are only tested.
- Each commit is added to the history, with its records as they were just before it. Nothing in the
  history is ever changed or removed.
- An import's rows are remembered along with its changes, and nothing else changes a remembered row.
  The books know exactly which ids have ever had a record.

These are proved of the commands.

**Scripts**
- An `add`, `edit` or `delete` does what it says to the transaction's copy of the record. An edit sets
  the fields that it names and keeps the others. Finding the record in the books is only tested.
- A transaction that has changes commits only by being saved with exactly those changes.

**Imports**
- An import changes records just as the rules above say, going by the books as they are when it's
  saved. It saves no clash without `--prefer`.
- Without `--prefer file`, it brings back no deleted record, and changes a field only if that still has
  the remembered row's value.
- An import saves at most one commit. Once it succeeds, all of its rows are remembered, so repeating it
  straight away finds no clash and nothing to commit.
- The rows that an import picks out as staying deleted are exactly those that it leaves with no record.
  Printing that list is only tested.
- No imported id or category has a byte-order mark.
- A dry run, or a file in which a bad row was found, holds nobody up and saves nothing.

**Undos**
- If an undo succeeds, every record that the named transaction changed is as it was before it.
- An undo saves at most one commit, which changes no other record and no remembered row.
- An undo overwrites a value, an addition or a deletion only if that's the same as the named transaction
  left it, going by the books as they are when it's saved. It can't tell if someone set it again since.
- Working an undo out fails exactly if it would have to overwrite anything else, or no transaction has
  that number. No commit is then saved.

**Reports**
- A month's report has a row for each category whose figures aren't all zero, and no other. Its
  subtotals add up those rows, and its net is sales less expenses.
- The reconciliation adds up the totals with adjustments and the corrected records separately, and the
  two agree.
- Each of those amounts is spelled correctly. The headings, the order, the layout and which months are
  shown are only tested.

**Closes**
- A close starts only if its month has begun, by the machine's clock. A month that has begun, or is
  closed or closing, is never refused as too early. A close that's refused at its start saves nothing.
- A month is sealed only if nobody was found holding it, or its grace period has ended, which is 30s by
  default. The books never refuse a seal that's due.
- A transaction gets a turn to write before it picks the month to hold, so as not to miss a barrier.

**Saving**
- An event is saved only if the books accept it, in a form that reads back the same. Reading events
  back never consults the clock.
- Each turn to write begins by looking for other commands' new events.
- The journal is synced to disk first, then `head` is durably replaced, and its receipt comes last.

The tests of what isn't proved include:
- Holding a month, waiting at a barrier and resuming a close, by examples and against a plain model.
  The model has sales and expenses, edits to every field, skipped months and a year's end, and is
  compared with every report and listing.
- An import's or an undo's wait at a barrier, and both of them between corrections and closes against
  the same model.
- Surviving kills, power cuts and failing disks, an older `head`, and commands that overlap, on a
  simulated machine. Kills are also tried on real processes.
- Reporting on a closed month and finishing a close after the clock is set back.
- That a writer or a close gets its turn beside busy importers, on a slow disk.
- That a close lets in all that was waiting before it, and that a command which is suspended in line
  costs the others only a few seconds. Both are tried on drawn mixes of commands, and on real processes.
- That a stray space in an `add`'s amount never gives another amount.

Each command checks the journal's checksum, and that every sealed snapshot of totals still matches
the transactions before it. If not, it refuses the books.
