// The storage engine. Any number of runs may open the same folder. Each replays the journal into
// books of its own, and they take turns only to add an event.
import io
import json
import tasks
import time { YearMonth }
import ./books { Barrier, Books, Commit, Event, Refusal, Seal }
import ./drafts { Action }
import ./holds { Hold }
import ./imports { Side }
import ./journal { Journal, Trouble }
import ./lock_paths
import ./records { Changes, Name, Plan, Rows }
import ./turns
import ./undos

pub const default_grace = 30s
const poll_interval = 50ms

// The limit keeps a deadline inside the calendar.
pub type Grace = Duration where 0s <= it <= 8760h, "must be from 0s to a year"

pub type Store { folder: Path, journal: Journal, pub readonly books: Books }

// Nothing of a transaction is saved until it commits, so to roll one back, drop it.
// `touched` is the earliest month that it has touched.
pub unique type Transaction {
  author: Name,
  changes: Changes = Map(),
  touched: YearMonth? = none,
  hold: Hold? = none,
}

pub fn Transaction.new(author: Name) -> Transaction { Transaction { author } }

pub fn create(folder: Path) {
  claim before journal.create(_) { io.lock(shared: false) returned _ }

  io.make_folders(folder)

  // There are no books to catch up with yet, so this takes the turn without standing in line.
  _turn = io.lock(lock_paths.turn(folder))
  journal.create(folder)
}

pub fn Store.open(folder: Path) -> Store {
  var store = Store { folder, journal: Journal.at_start(folder), books: Books.new() }
  store.refresh()
  store
}

fn Store.refresh(edit self) { @journal.read_new(line => replay(edit @books, line)) }

fn replay(edit books: Books, line: [u8]) {
  claim never uses Clock  // Saved events give the same books on any date.

  event = json.decode_saved<Event>(line) catch e {
    fail Trouble.damaged("an event can't be read: {e}")
  }

  books.apply(event) catch refusal { fail Trouble.damaged("an event breaks a rule: {refusal}") }
}

// Waits until no other run is writing, and catches up with what they wrote.
fn Store.take_turn(edit self) -> io.Lock {
  claim if succeeds {
    turns.wait_for_turn returned _
      and after turns.wait_for_turn(_) returned _ { Journal.read_new returned _ }
  }

  @refresh()  // Most of the reading is done here, where it holds nobody up.
  turn = turns.wait_for_turn(@folder)
  @refresh()
  turn
}

// Every change to the books goes through here, during a turn.
fn Store.record(edit self, take event: Event, _turn: io.Lock) {
  // Nothing is saved that the books would refuse, or that the next run would read differently.
  claim before Journal.append(_, line) {
    (old @books).refusal(old event) is none and json.spells(line, old event)
  }

  claim if succeeds { Journal.append returned _ }
  claim if fails Refusal(refusal) { refusal is not :not_begun(_) }

  // A commit's rows are remembered, and no other row is forgotten.
  claim if succeeds and old event is :commit(commit) {
    every id: Name {
      @books.remembered.get(id)
        == if commit.imported.has(id) {
          commit.imported.get(id)
        } else {
          (old @books).remembered.get(id)
        }
    }
  }

  if @books.refusal(event) is some(refusal) { fail refusal }
  @journal.append(json.encode(event))
  @books.apply(event)
}

// Adds an action to a transaction, and makes a close wait for it if it touches that month.
pub fn Store.stage(edit self, edit transaction: Transaction, id: Name, action: Action) {
  @refresh()
  drafts.stage(edit transaction.changes, id, action, @books.ledger.records.get(id))
  month = transaction.changes[id].earliest_month() else return
  if transaction.touched is some(earlier) and earlier <= month { return }

  turn = @take_turn()
  @extend_hold(edit transaction.hold, month, turn)
  if @announced_close_before(month) is some(closing) {
    @extend_hold(edit transaction.hold, closing, turn)
  }

  transaction.touched = month
}

// Returns the earliest month before this one whose close has started, but has no barrier yet.
//
// A transaction that gets its turn just then is ahead of that close, and has to be let into the
// month. But a script shows only a statement at a time: one that starts with a December sale may go
// on to a November one. That would take another turn, behind the close, and so come after the
// barrier. So it holds November now, in case. An import or an undo knows all its months at once.
fn Store.announced_close_before(self, month: YearMonth) -> YearMonth? {
  holds.first_announced(@folder, other => other < month and @has_no_close_yet(other))
}

fn Store.has_no_close_yet(self, month: YearMonth) -> Bool {
  not @books.ledger.is_closed(month)
    and (@books.barrier is not some(barrier) or barrier.month < month)
}

// Makes a transaction's hold cover a month that it touches.
fn Store.extend_hold(self, edit hold: Hold?, touched: YearMonth, _turn: io.Lock) {
  held = @books.month_to_hold(touched)
  if hold is not some(so_far) or held < so_far.month { hold = holds.acquire(@folder, held) }
}

// Returns the transaction's number, or none if it has no changes. If a barrier holds it back, this
// waits for the seal, and makes the seal itself if that's due, since the closer may have died.
pub fn Store.commit(edit self, take transaction: Transaction) -> Int? {
  // What's saved is the transaction's own work, with the month that it really holds and the time of
  // the turn. It gets a number only once it's saved.
  claim before Store.record(_, event, _) {
    if event is :commit(commit) {
      identical(commit.changes, old transaction.changes)
        and commit.imported.is_empty()
        and old transaction.hold?.month == commit.held
        and after Store.take_turn(_) returned _ {
          any Clock.now returned now { now == commit.at }
        }
    }
  }

  // A writer may finish a close, but never starts one.
  claim before Store.record(_, event, _) { event is not :barrier(_) }

  claim if succeeds and result is not none {
    last Store.record(_, event, _) returned _ and event is :commit(_)
  }

  // No work is dropped as if there were none, and the number is that of the newest entry.
  claim if succeeds {
    if (old transaction.changes).is_empty() {
      result is none
    } else {
      result == @books.entries.size
    }
  }

  if transaction.changes.is_empty() { return none }
  var commit = Commit {
    author: transaction.author,
    at: Clock.now(),
    held: transaction.hold?.month else panic("the first change takes a hold"),
    changes: take transaction.changes,
  }

  // Its changes don't depend on what happens in a wait, so it only has to look at the barrier again
  // in each turn, and can be saved in the very turn in which it makes the seal.
  loop {
    var turn = @take_turn()
    commit.at = Clock.now()
    if @books.barrier is some(barrier) and barrier.holds_back(commit) {
      turn = @seal_or_pause(take turn, _ => {}) else continue
    }

    @record(:commit(commit), turn)
    return @books.entries.size
  }
}

// Imports the rows in one transaction. Returns its number, or none if nothing would change.
pub fn Store.import_rows(edit self, rows: Rows, prefer: Side?, author: Name) -> Int? {
  // What's saved is right for the books as they are at that moment, whatever happened in a wait.
  claim before Store.record(opened, event, _) {
    match event {
      :commit(commit) => imports.is_import(opened.books, rows, prefer, commit.changes)
        and (prefer is not none or not imports.has_clash(opened.books, rows))
        and (prefer == :file or imports.spares_handwork(opened.books, commit.changes))
        and not imports.remembers_all(opened.books, rows)
      :barrier(_) => false
      :seal(_) => true
    }
  }

  // It's a single transaction, which leaves every row remembered, so a repeat has nothing to save.
  claim before Store.record(_, _, _) {
    every Store.record(_, earlier, _) returned _ { earlier is :seal(_) }
  }

  claim if succeeds { imports.remembers_all(@books, rows) }
  claim if succeeds and result is not none { result == @books.entries.size }

  @work_out_and_commit(author, books => imports.work_out(books, rows, prefer))
}

// Takes a transaction back by a new one. Returns its number, or none if nothing would change.
pub fn Store.undo(edit self, number: Int, author: Name) -> Int? {
  // What's saved is right for the books as they are at that moment, whatever happened in a wait.
  claim before Store.record(opened, event, _) {
    match event {
      :commit(commit) => undos.is_undo(opened.books, number, commit.changes)
        and undos.spares_later_work(opened.books, number, commit.changes)
        and not commit.changes.is_empty()
        and commit.imported.is_empty()
        and commit.author == author
      :barrier(_) => false
      :seal(_) => true
    }
  }

  // It's a single transaction, which leaves the records as they were. A refused one isn't saved.
  claim before Store.record(_, _, _) {
    every Store.record(_, earlier, _) returned _ { earlier is :seal(_) }
  }

  claim if succeeds { undos.is_taken_back(@books, number) }
  claim if succeeds and result is not none { result == @books.entries.size }
  claim if fails undos.Obstacle(_) {
    every Store.record(_, event, _) returned _ { event is :seal(_) }
  }

  @work_out_and_commit(author, books => Plan { changes: undos.work_out(books, number) })
}

// Commits a transaction whose changes depend on the books. Unlike a script's, it's worked out in
// the turn that saves it, so it can't conflict, and only then is it known which month to hold.
fn Store.work_out_and_commit<E>(
  edit self,
  author: Name,
  work_out: fn(Books) -> Plan fails E,
) -> Int? {
  var hold: Hold? = none  // It outlasts a wait, so that the next close waits for this commit.
  loop {
    turn = @take_turn()
    at = Clock.now()
    Plan { changes, imported } = take work_out(@books)
    if changes.is_empty() and imported.is_empty() { return none }
    if changes.filter_map((_, change) => change.earliest_month()).min() is some(month) {
      @extend_hold(edit hold, month, turn)
    }

    commit = Commit { author, at, held: hold?.month, changes, imported }
    if @books.barrier is some(barrier) and barrier.holds_back(commit) {
      // Working a large plan out in each turn would keep the earlier writers from theirs. So this
      // waits for the whole close, and then starts afresh from what they left.
      _ = take turn
      @finish_close(barrier.month, _ => {})
      continue
    }

    @record(:commit(commit), turn)
    return @books.entries.size
  }
}

// Opens the books and sets the month's barrier. Opening can take a while, so the close is announced
// first, to the transactions that are already waiting.
pub fn Store.open_to_close(folder: Path, month: YearMonth, grace: Grace?) -> Store {
  _notice = holds.announce_close(folder, month)
  var store = Store.open(folder)
  store.begin_close(month, grace)
  store
}

// Sets the month's barrier, unless it's already closed. If the barrier is there from an interrupted
// close, its deadline stands, unless this grace period would end sooner.
fn Store.begin_close(edit self, month: YearMonth, grace: Grace?) {
  // The deadline is the end of the grace period, which README.md gives as 30s unless it's set.
  claim before Store.record(_, event, _) {
    event is :barrier(barrier)
      and barrier.month == month
      and last Clock.now returned now
      and barrier.deadline == now + (grace else 30s)
  }

  // The date never stands in the way of a month that has begun, or of one that's closed or closing.
  claim if fails Refusal.not_begun(named) {
    named == month
      and not @books.ledger.is_closed(month)
      and @books.barrier?.month != month
      and last Clock.now returned now
      and now < time.Date { year: month.year, month: month.month, day: 1 }.start_of_day()
  }

  // A refused close saves nothing.
  claim if fails Refusal(_) { Journal.append never called }

  turn = @take_turn()
  if @books.ledger.is_closed(month) { return }
  now = Clock.now()
  deadline = now + (grace else default_grace)
  if @books.barrier is some(standing) and standing.month == month {
    if grace is none or standing.deadline <= deadline { return }
  } else if now < month.first_day().start_of_day() {
    // The books can't judge this, since a replay has to accept a saved barrier on any date.
    fail Refusal.not_begun(month)
  }

  @record(:barrier(Barrier { month, deadline }), turn)
}

// Waits until the month is sealed, by this run or another. Each time that there's someone to wait
// for, `waiting` gets the deadline.
pub fn Store.finish_close(edit self, month: YearMonth, waiting: fn(Moment)) {
  claim if succeeds { @books.ledger.is_closed(month) }
  claim every Store.record(_, event, _) returned _ { event is :seal(_) }

  loop {
    turn = @take_turn()
    if @books.ledger.is_closed(month) { return }
    _turn = @seal_or_pause(take turn, waiting)
  }
}

// One round of any wait at a barrier. If the seal is due, this makes it and hands the turn back.
// Otherwise it gives the turn up for a while, since the earlier writers need one to commit.
fn Store.seal_or_pause(edit self, take turn: io.Lock, waiting: fn(Moment)) -> io.Lock? {
  deadline = @books.barrier?.deadline else fail Refusal.no_barrier
  if @try_to_seal(turn) { return turn }

  _ = take turn
  waiting(deadline)
  _ = tasks.sleep(poll_interval)
  none
}

// Seals the closing month if its writers have finished, or their time is up.
fn Store.try_to_seal(edit self, turn: io.Lock) -> Bool {
  // It gives up only while there's someone to wait for, and the books never refuse its seal.
  claim if succeeds and not result {
    holds.any_through returned true
      and old @books.barrier is some(barrier)
      and last Clock.now returned now
      and now < barrier.deadline
  }

  claim if fails Refusal(_) { old @books.barrier is none }

  Barrier { month, deadline } = @books.barrier else fail Refusal.no_barrier
  now = Clock.now()
  has_stragglers = holds.any_through(@folder, month)
  if has_stragglers and now < deadline { return false }
  @record(:seal(Seal { month, at: now, has_stragglers, snapshot: @books.snapshot(month) }), turn)
  true
}
