# Reviews

## 2027-01-08, of cc68723
One minor bug, which costs time. No wrong total, half-saved transaction or panic turned up.

**Tried,** on the built program:
- The largest and smallest amounts, years 0000 and 9999, ids that look like JSON or receipts, odd
  Unicode, odd undo numbers, and CSV with bare CRs or an open quote.
- Links, pipes, full or closed output, the program's own output and journal as input, a journal or head
  cut short, and a backup put back during a run.
- Five writers running scripts, imports and undos through 92 closes, with about 600 kills. No closed
  month changed, no reported commit was lost, every undo restored its records, and the reports matched
  totals that were added up separately.
- 600,000 records in 120 months and 5,000 categories. Imports, undos and reports took 2 to 8s.

### Bug: a command that's suspended while it waits slows every other write to 2s a transaction
A bookkeeper's command seems stuck behind a large import, so she presses Ctrl-Z and leaves it. In an
interactive shell, with `flock` standing in for the import:
```sh
monthend books init
for i in $(seq 60); do printf 'begin\nadd s%s 2026-11-01 sale bread 1\ncommit\n' $i; done > sixty
printf 'begin\nadd z 2026-11-01 sale bread 1\ncommit\n' > one
flock books sleep 2 &
sleep 0.2; monthend books run one &
sleep 0.5; kill -TSTP $!; sleep 2
time monthend books run sixty
```
**Right:** about 0.3s, as it takes otherwise. Nobody is writing, and NOTES.md has writers wait only for a
command that's suspended in mid-write, and then say so after 10s.

**Seen:** 120s, with nothing on standard error. Every commit was saved. Behind a real import of 600,000
rows, 100 transactions took 203s, and 2.4s once the suspended command was killed.

### For the owner to decide
Each of these was seen. They follow README.md or NOTES.md, or fall outside both, and could hurt a user.
1. **An undo can wipe out a later edit that set the same value.** #2 changes s1 from 100 to 110, and #3
   undoes that. In #4 the bookkeeper sets 110 on purpose. A second `undo 2` puts 100 back without a
   word. Undos go by contents, but rule 6 says that nobody's edit is silently overwritten. Should it be
   refused?
2. **Undoing a wrong import loses the good sales that it shares with a right one.** Import t1=100 and
   t2=999, undo it, and import t1=100 and t2=40 with `--prefer file`. That says `1 added, 0 updated,
   1 unchanged`, and t1 stays deleted, unmentioned. Likewise, undoing an import deletes a sale that a
   later export repeated. Should an import say how many of its "unchanged" rows have no record?
3. **A till that reuses an id replaces the earlier sale.** November's t1 (bread, 100) and then December's
   t1 (cake, 7) give `1 updated`, and the 100 is reversed. An older export after a newer one is as quiet.
   Should a row that moves a record out of a closed month need confirming?
4. **A refused undo can name the wrong transaction to undo next.** After #1 adds a record and #2 and #3
   edit it, `undo 1` names #3. After `undo 3`, it names that undo, #4, though #2 is what's in the way.
   Following the message goes round in circles, and only `history` shows the way out.
5. **An amount can be misread without warning.** `1.000` is 1.00, though some tills mean a thousand. An
   export that's cut short in its last cell imports 12 for 120, if the amount is the last column.
6. **One memo with a line break, or an invisible right-to-left mark, refuses a whole export,** as having
   "control characters". No flag gets past it, and neither README.md nor NOTES.md gives the rule.
7. **Three slips get no warning from the program.** `close 2027-01` on 8 January closes it for good.
   Restoring an older backup reopens the months closed since. Removing `holds/` lets a close pass a
   transaction in flight.

## 2027-01-08, of ebaecfe
A second review, of what the one above left out. Two minor bugs. No lost commit, changed closed total or
panic turned up.

**Tried,** on the built program:
- 240 random runs of three live scripts, fed a line at a time, through 1,363 closes with conflicts, kills
  and shortened grace periods. Replies, waits, records and snapshots matched a model written from NOTES.md.
- A close behind a queue of writers, and a draining writer beside 100 that were held back.
- A flipped bit in each byte of the journal and the head, a limit on file size that stops a write partway,
  and 326 backups of books in use.
- Odd paths for BOOKS, odd amounts and shell quoting, byte-order marks, other encodings, Ctrl-C and other
  signals, and closed input and standard error.
- 200,000 bad rows, clashes, or edits in one script, each in under a second, and a commit of 2.5 GB.

### Bug 1: a close can overtake transactions that were sent before it, and seal the month without them
Three people each send a November sale while a large import is writing. Then the owner starts the close,
with an hour's grace. With `flock` standing in for the import:
```sh
monthend books init
flock books sleep 2 &
for id in a b c; do
  sleep 0.2; printf 'begin\nadd %s 2026-11-30 sale bread 100\ncommit\n' $id | monthend books run &
done
sleep 0.5; monthend books close 2026-11 --grace 1h; wait
monthend books report 2026-11
```
**Right:** November closes with 300.00. By NOTES.md, a script touches a month from its first `add`, and by
rule 4 it gets in if it commits within the grace period. Each `add` and `commit` was sent before the close
was even started. NOTES.md leaves the order of turns to chance, but only for an import or an undo does it
say that touching waits for a turn.

**Seen:** in 10 of 20 runs, November closed for good with 100.00 or 200.00, and the other sales were
`committed …, with adjustments in 2026-12`. The close said `2026-11 is closed`, and nothing about them.
With two writers behind a real import of a million rows, it happened in 5 of 12 runs. With one writer, it
happened in none of 24. No money is lost across the months.

### Bug 2: books whose path ends in `/.` can be read, but not written
```sh
monthend books init
printf 'begin\nadd z 2026-12-30 sale bread 100\ncommit\n' | monthend books/. run
```
**Right:** `committed #1`, as with `books`, `books/./` or, from inside it, `.`. It's the same folder, and
`monthend books/. report` reads it.

**Seen:** exit code 3, which means trouble with the disk, and `line 2: "(an invalid path, such as one with a
name that's empty, . or .., or contains a slash)": the path or the operation is invalid`. `init`, `close`
and `undo` give that message too, and so does `"$PWD/."`.

### For the owner to decide
Each of these was seen. They follow README.md or NOTES.md, or fall outside both, and could hurt a user.
1. **A stray space in a script changes the amount.** `add e1 2026-11-01 expense rent 1 250.00` commits
   1.00, with the memo `250.00`. So an unquoted category does too: `expense shop 2 150.00` commits 2.00.
   Should a memo that reads as an amount be refused unless it's quoted?
2. **The till can revise an unrelated record that reuses its id.** Import t1 as a sale of 100, delete it,
   and add t1 by hand as rent of 100. When the till revises its sale to 5, the rent becomes 5.00, with no
   clash. Should deleting a record make every later revision of its row clash?
3. **A script that's saved over while it runs is committed as a mix of both versions.** One transaction of
   10,000 adds was rewritten in place during a `pause`, from 1.00 each to 2.00. It committed 19,856.00.
   Should a script file be read whole before it starts?
4. **An import can drop or double a sale without a word.** In a column that's ignored, a lone `"` in two
   rows, as a ditto mark, makes one cell of all that's between them, so three rows gave `1 added`. And a
   byte-order mark at the start of a later row becomes part of its id, so `records` lists t1 twice.
5. **README.md's way to back up books in use sometimes fails.** Beside a busy writer, `cp` skipped `head` in
   8 of 326 tries, saying that it "was replaced while being copied". Such a backup is refused as damaged, and
   no command mends it. Should README.md say to try each backup with `report`?
6. **A backup that's cut short can be read as whole.** A backup of books in use may have an older `head`.
   With such a head, and the journal's last 5 bytes gone, the last event was dropped with no warning, and a
   closed month was "closing" again. NOTES.md names this gap only for a crash or a failing disk.
7. **A close can take an earlier month with it, and not say so.** On new books, `close 2026-12` is refused
   if November has a total. But if November's first sale is still in flight, both months close for good,
   and the answer names only December. Should it list every month that it closed?
