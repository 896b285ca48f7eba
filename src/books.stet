// The books as a state machine: what may happen next, and what it does. Every run replays the same
// events, so every run agrees. This module is pure.
import json { Json }
import time { YearMonth }
import ./ledger { Column, Figures, Ledger, Line }
import ./records { Change, Changes, Name, Record, Rows }

pub type Event = commit(Commit) | barrier(Barrier) | seal(Seal)
pub Event is Json { is_saved = true }

// `held` is the earliest month that the transaction touched before that month had a barrier, and
// is none if it touched no month. `imported` has the rows that the books are to remember.
pub data Commit {
  author: Name,
  at: Moment,
  held: YearMonth?,
  changes: Changes,
  imported: Rows = Map(),
}

pub Commit is Json { omits_defaults = true }

// A close has begun. It covers this month, and any before it that are still open.
pub data Barrier { month: YearMonth, deadline: Moment }

// A close has ended. Each replay has to arrive at the same snapshot. `has_stragglers` is true if
// the grace period ran out on someone.
pub data Seal {
  month: YearMonth,
  at: Moment,
  has_stragglers: Bool = false,
  snapshot: Map<Line, Figures>,
}

// A committed transaction, and the first month that was open at the time. They're numbered from 1.
pub data Entry { number: Int, commit: Commit, first_open: YearMonth? }

// Returns the month that a change of this transaction was booked in, if it was an adjustment.
pub fn Entry.adjustment_month(self, change: Change) -> YearMonth? {
  spec is_late = (change.before is some(was) and ledger.is_before(was.month(), @first_open))
    or (change.after is some(now) and ledger.is_before(now.month(), @first_open))
  claim if is_late and change.before != change.after {
    result == @first_open
  } else {
    result is none
  }

  earliest = try change.earliest_month()
  booked_in = ledger.booking_month(earliest, @first_open)
  if booked_in != earliest and change.before != change.after { booked_in } else { none }
}

pub type Refusal =
  | conflict(id: Name)
  | behind_barrier(YearMonth)
  | not_begun(YearMonth)
  | already_closed(YearMonth)
  | already_closing(YearMonth)
  | earlier_month_open(YearMonth)
  | skips_to_empty_month(next: YearMonth)
  | last_month
  | longer_grace
  | no_barrier
  | wrong_snapshot

Refusal is Shown {
  fn text(self) -> Text {
    match self {
      :conflict(id) => "someone else changed record {id} first"
      :behind_barrier(month) => "the transaction came too late for {month}, which is being closed"
      :not_begun(month) => "{month} hasn't begun"
      :already_closed(month) => "{month} is already closed"
      :already_closing(month) => "{month} is being closed, so finish that first"
      :earlier_month_open(month) => "{month} is still open, so close that first"
      :skips_to_empty_month(next) => "that month is empty, and the next one to close is {next}"
      :last_month => "no month would be left open for adjustments"
      :longer_grace => "a grace period can't be extended"
      :no_barrier => "that month isn't being closed"
      :wrong_snapshot => "the sealed totals aren't those of the records"
    }
  }
}

// `remembered` has the row last imported for each id. `ever_deleted` includes ids that are in use
// again.
pub type Books {
  pub readonly ledger: Ledger = Ledger.new(),
  pub readonly barrier: Barrier? = none,
  pub readonly entries: List<Entry> = [],
  pub readonly seals: List<Seal> = [],
  pub readonly remembered: Rows = Map(),
  ever_deleted: Set<Name> = Set(),
}
  claim @barrier is not some(barrier) or not ledger.is_before(barrier.month, @ledger.first_open)
  // The entries account for every cell of the ledger.
  claim every line: Line, column: Column {
    ledger.cell_at(@ledger.figures, line, column) == total_effect(@entries, line, column)
  }
  // A month's snapshot is its records for as long as it's open, and never changes once it's closed.
  claim every month: YearMonth, id: Name {
    ledger.is_before(month, @ledger.first_open)
      or as_closed(@entries, month, id) == if_dated_in(@ledger.records.get(id), month)
  }
  claim every method {
    every month: YearMonth, id: Name {
      if ledger.is_before(month, old @ledger.first_open) {
        as_closed(@entries, month, id) == as_closed(old @entries, month, id)
      }
    }
  }
  // No event reopens a month, or changes its totals as closed.
  claim every method {
    every line: Line {
      if ledger.is_before(line.month, old @ledger.first_open) {
        ledger.is_before(line.month, @ledger.first_open)
          and ledger.is_same_as_closed(old @ledger.figures, @ledger.figures, line)
      }
    }
  }
  claim every method {
    ledger.keeps_closed_subtotals(old @ledger.figures, @ledger.figures, old @ledger.first_open)
  }

pub spec fn if_dated_in(version: Record?, month: YearMonth) -> Record? {
  if version is some(record) and ledger.is_dated_in(record, month) { version } else { none }
}

// What a month's snapshot has for an id: the record as it was last left while the month was open.
pub spec fn as_closed(entries: [Entry], month: YearMonth, id: Name) -> Record? {
  last = entries.last() else return none
  if not ledger.is_before(month, last.first_open) and last.commit.changes.get(id) is some(change) {
    return if_dated_in(change.after, month)
  }

  as_closed(entries[..entries.size - 1], month, id)
}

pub spec fn total_effect(entries: [Entry], line: Line, column: Column) -> Int {
  entries.sum(
    entry => ledger.net_effect(entry.commit.changes.entry_list(), entry.first_open, line, column)
  )
}

spec fn is_open_through(books: Books, month: YearMonth, last: YearMonth) -> Bool {
  month <= last and not ledger.is_before(month, books.ledger.first_open)
}

spec fn is_zero(figures: Figures) -> Bool {
  figures.recorded == 0 and figures.adjustments == 0 and figures.corrections == 0
}

// A standing barrier can only be set again, with the same deadline or a sooner one. A new one needs
// an open month that isn't the calendar's last, and no total in an open month before it. After the
// first close, it may pass over months only to reach one that has a total.
spec fn may_set(books: Books, barrier: Barrier) -> Bool {
  if books.barrier is some(standing) {
    return barrier.month == standing.month and barrier.deadline <= standing.deadline
  }

  month = barrier.month
  first_open = books.ledger.first_open
  not ledger.is_before(month, first_open)
    and not (month.year == 9999 and month.month == 12)
    and (every line, figures in books.ledger.figures {
      line.month >= month or ledger.is_before(line.month, first_open) or is_zero(figures)
    })
    and (first_open is none
      or first_open == month
      or any line, figures in books.ledger.figures { line.month == month and not is_zero(figures) })
}

// A snapshot has every total but the zeros, of the open months up to this one, and nothing else.
spec fn is_snapshot(books: Books, month: YearMonth, snapshot: Map<Line, Figures>) -> Bool {
  every line: Line {
    figures = ledger.figures_at(books.ledger.figures, line)
    if is_open_through(books, line.month, month) and not is_zero(figures) {
      snapshot.get(line) == figures
    } else {
      not snapshot.has(line)
    }
  }
}

spec fn may_seal(books: Books, seal: Seal) -> Bool {
  books.barrier is some(barrier)
    and barrier.month == seal.month
    and is_snapshot(books, seal.month, seal.snapshot)
}

pub fn Books.new() -> Books { Books {} }

pub fn Books.entry(self, number: Int) -> read Entry { @entries[number - 1] }

// Says whether there's a record with this id, or there ever was.
pub fn Books.has_had(self, id: Name) -> Bool { @ledger.records.has(id) or @ever_deleted.has(id) }

pub fn Books.apply(edit self, take event: Event) {
  claim fails == ((old self).refusal(old event) is not none)
  claim if fails { identical(self, old self) }

  // A commit is refused only for its own reasons, and otherwise makes exactly its changes.
  claim if old event is :commit(commit) { fails == ((old self).commit_refusal(commit) is not none) }
  claim if succeeds and old event is :commit(commit) {
    every id: Name {
      @ledger.records.get(id)
        == if commit.changes.get(id) is some(change) {
          change.after
        } else {
          (old @ledger.records).get(id)
        }
    }
  }

  // The history only grows. A commit's entry has its changes, with the records as they were before.
  claim if succeeds and old event is :commit(commit) {
    @entries.size == old @entries.size + 1
      and identical(@entries[old @entries.size].commit, commit)
      and every id, change in commit.changes { change.before == (old @ledger.records).get(id) }
  } else {
    @entries.size == old @entries.size
  }

  claim every at, entry in old @entries { identical(@entries[at], entry) }

  // A commit's rows are remembered along with its changes, and nothing else changes or forgets one.
  claim every id: Name {
    @remembered.get(id)
      == if succeeds and old event is :commit(commit) and commit.imported.has(id) {
        commit.imported.get(id)
      } else {
        (old @remembered).get(id)
      }
  }

  // The books have had an id from when it first has a record, and for good.
  claim every id: Name {
    @has_had(id) == ((old self).has_had(id) or @ledger.records.has(id))
  }

  // A barrier stands from when it's accepted until its seal, which closes its month and no later
  // one.
  claim match old event {
    :commit(_) => @barrier == old @barrier
    :barrier(barrier) => succeeds == may_set(old self, barrier) and (fails or @barrier == barrier)
    :seal(seal) => succeeds == may_seal(old self, seal)
      and (fails
        or @barrier is none
          and @ledger.first_open is some(first)
          and 12 * first.year + first.month == 12 * seal.month.year + seal.month.month + 1)
  }

  // Only a seal closes a month, and only a commit changes a record or a total.
  claim old event is :seal(_) or @ledger.first_open == old @ledger.first_open
  claim old event is :commit(_)
    or identical(@ledger.records, old @ledger.records)
      and identical(@ledger.figures, old @ledger.figures)

  if @refusal(event) is some(refusal) { fail refusal }
  match take event {
    :commit(commit) => {
      @ledger.commit(commit.changes)
      remember(edit @remembered, commit.imported)
      note_deletions(edit @ever_deleted, commit.changes)
      @entries.push(Entry { number: @entries.size + 1, commit, first_open: @ledger.first_open })
    }
    :barrier(barrier) => @barrier = barrier
    :seal(seal) => {
      @ledger.seal(seal.month)
      @barrier = none
      @seals.push(seal)
    }
  }
}

fn remember(edit remembered: Rows, imported: Rows) {
  claim every id: Name {
    remembered.get(id) == if imported.has(id) { imported.get(id) } else { (old remembered).get(id) }
  }

  for id, row in imported { remembered[id] = row }
}

fn note_deletions(edit deleted: Set<Name>, changes: Changes) {
  claim every id: Name {
    deleted.has(id)
      == ((old deleted).has(id)
        or changes.get(id) is some(change) and change.before is not none and change.after is none)
  }

  for id, change in changes {
    if change.before is not none and change.after is none { deleted.add(id) }
  }
}

pub fn Books.refusal(self, event: Event) -> Refusal? {
  match event {
    :commit(commit) => @commit_refusal(commit)
    :barrier(barrier) => @barrier_refusal(barrier)
    :seal(seal) => @seal_refusal(seal)
  }
}

fn Books.commit_refusal(self, commit: Commit) -> Refusal? {
  // A commit is accepted exactly if it overwrites nothing unseen, and doesn't cross a barrier.
  claim (result is none)
    == ((every id, change in commit.changes { @ledger.records.get(id) == change.before })
      and not (@barrier is some(barrier) and barrier.holds_back(commit)))

  if @ledger.find_conflict(commit.changes) is some(id) { return :conflict(id) }
  if @barrier is some(barrier) and barrier.holds_back(commit) {
    return :behind_barrier(barrier.month)
  }

  none
}

// A transaction that touches the closing month gets in only if it was there before the barrier, and
// commits within the grace period. Any other has to wait for the seal.
pub fn Barrier.holds_back(self, commit: Commit) -> Bool {
  claim result
    == ((commit.held is not some(held) or held > @month or commit.at >= @deadline)
      and any _, change in commit.changes {
        (change.before is some(was) and was.month() <= @month)
          or (change.after is some(now) and now.month() <= @month)
      })

  is_draining = commit.held is some(held) and held <= @month and commit.at < @deadline
  not is_draining
    and commit.changes.any(
      (_, change) => change.earliest_month() is some(month) and month <= @month
    )
}

// Returns the month that a transaction holds if it touches this one now. One that comes after a
// barrier can't delay that close, but the next close waits for it.
pub fn Books.month_to_hold(self, touched: YearMonth) -> YearMonth {
  claim if @barrier is some(barrier) and touched <= barrier.month {
    result > barrier.month
  } else {
    result == touched
  }

  if @barrier is some(barrier) and touched <= barrier.month {
    return barrier.month.plus_months(1) else panic("the calendar's last month gets no barrier")
  }

  touched
}

// A close can't be undone, so a month that's probably mistyped is refused.
fn Books.barrier_refusal(self, barrier: Barrier) -> Refusal? {
  claim (result is none) == may_set(self, barrier)

  month = barrier.month
  if @ledger.is_closed(month) { return :already_closed(month) }
  if @barrier is some(standing) {
    if standing.month != month { return :already_closing(standing.month) }
    return if barrier.deadline > standing.deadline { :longer_grace } else { none }
  }

  if month.plus_months(1) is none { return :last_month }
  earliest = @snapshot(month).keys().map(line => line.month).min()
  if earliest is some(earlier) and earlier < month { return :earlier_month_open(earlier) }
  if earliest is none and @ledger.first_open is some(next) and next < month {
    return :skips_to_empty_month(next)
  }

  none
}

fn Books.seal_refusal(self, seal: Seal) -> Refusal? {
  claim (result is none) == may_seal(self, seal)

  if @barrier?.month != seal.month { return :no_barrier }
  if seal.snapshot != @snapshot(seal.month) { return :wrong_snapshot }
  none
}

// Returns the totals that closing this month would seal.
pub fn Books.snapshot(self, month: YearMonth) -> Map<Line, Figures> {
  claim is_snapshot(self, month, result)

  var snapshot = Map<Line, Figures>()
  for line, figures in @ledger.figures {
    if line.month <= month and not @ledger.is_closed(line.month) and figures != Figures {} {
      snapshot[line] = figures
    }
  }

  snapshot
}
