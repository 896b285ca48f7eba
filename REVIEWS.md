# Reviews

## 2027-01-08, of cc68723
One minor bug, which costs time. No wrong total, half-saved transaction or panic turned up.

**Tried,** on the built program:
- The largest and smallest amounts, years 0000 and 9999, ids that look like JSON or receipts, odd
  Unicode, odd undo numbers, and CSV with bare CRs or an open quote.
- Links, pipes, full or closed output, the program's own output and journal as input, a journal or head
  cut short, and a backup put back during a run.
- Five writers running scripts, imports and undos through 92 closes, with about 600 kills. No closed
  month changed, no reported commit was lost, every undo restored its records, and the reports matched
  totals that were added up separately.
- 600,000 records in 120 months and 5,000 categories. Imports, undos and reports took 2 to 8s.

### Bug: a command that's suspended while it waits slows every other write to 2s a transaction
A bookkeeper's command seems stuck behind a large import, so she presses Ctrl-Z and leaves it. In an
interactive shell, with `flock` standing in for the import:
```sh
monthend books init
for i in $(seq 60); do printf 'begin\nadd s%s 2026-11-01 sale bread 1\ncommit\n' $i; done > sixty
printf 'begin\nadd z 2026-11-01 sale bread 1\ncommit\n' > one
flock books sleep 2 &
sleep 0.2; monthend books run one &
sleep 0.5; kill -TSTP $!; sleep 2
time monthend books run sixty
```
**Right:** about 0.3s, as it takes otherwise. Nobody is writing, and NOTES.md has writers wait only for a
command that's suspended in mid-write, and then say so after 10s.

**Seen:** 120s, with nothing on standard error. Every commit was saved. Behind a real import of 600,000
rows, 100 transactions took 203s, and 2.4s once the suspended command was killed.

### For the owner to decide
Each of these was seen. They follow README.md or NOTES.md, or fall outside both, and could hurt a user.
1. **An undo can wipe out a later edit that set the same value.** #2 changes s1 from 100 to 110, and #3
   undoes that. In #4 the bookkeeper sets 110 on purpose. A second `undo 2` puts 100 back without a
   word. Undos go by contents, but rule 6 says that nobody's edit is silently overwritten. Should it be
   refused?
2. **Undoing a wrong import loses the good sales that it shares with a right one.** Import t1=100 and
   t2=999, undo it, and import t1=100 and t2=40 with `--prefer file`. That says `1 added, 0 updated,
   1 unchanged`, and t1 stays deleted, unmentioned. Likewise, undoing an import deletes a sale that a
   later export repeated. Should an import say how many of its "unchanged" rows have no record?
3. **A till that reuses an id replaces the earlier sale.** November's t1 (bread, 100) and then December's
   t1 (cake, 7) give `1 updated`, and the 100 is reversed. An older export after a newer one is as quiet.
   Should a row that moves a record out of a closed month need confirming?
4. **A refused undo can name the wrong transaction to undo next.** After #1 adds a record and #2 and #3
   edit it, `undo 1` names #3. After `undo 3`, it names that undo, #4, though #2 is what's in the way.
   Following the message goes round in circles, and only `history` shows the way out.
5. **An amount can be misread without warning.** `1.000` is 1.00, though some tills mean a thousand. An
   export that's cut short in its last cell imports 12 for 120, if the amount is the last column.
6. **One memo with a line break, or an invisible right-to-left mark, refuses a whole export,** as having
   "control characters". No flag gets past it, and neither README.md nor NOTES.md gives the rule.
7. **Three slips get no warning from the program.** `close 2027-01` on 8 January closes it for good.
   Restoring an older backup reopens the months closed since. Removing `holds/` lets a close pass a
   transaction in flight.
