// The storage engine. Any number of runs may open the same folder. Each replays the journal into
// books of its own, and they take turns, by the folder's lock, only to add an event.
import io
import json
import time { YearMonth }
import ./books { Books, Commit, Event }
import ./drafts { Action }
import ./journal { Journal, Trouble }
import ./records { Changes, Name }

pub type Store { folder: Path, journal: Journal, pub readonly books: Books }

// Nothing of a transaction is saved until it commits, so to roll one back, drop it.
pub unique type Transaction { author: Name, changes: Changes = Map(), held: YearMonth? = none }

pub fn Transaction.new(author: Name) -> Transaction { Transaction { author } }

pub fn create(folder: Path) {
  io.make_folders(folder)
  _turn = io.lock("{folder}/")
  journal.create(folder)
}

pub fn Store.open(folder: Path) -> Store {
  var store = Store { folder, journal: Journal.at_start(folder), books: Books.new() }
  store.refresh()
  store
}

fn Store.refresh(edit self) { @journal.read_new(line => replay(edit @books, line)) }

fn replay(edit books: Books, line: [u8]) {
  event = json.decode_saved<Event>(line) catch e {
    fail Trouble.damaged("an event can't be read: {e}")
  }

  books.apply(event) catch refusal { fail Trouble.damaged("an event breaks a rule: {refusal}") }
}

// Waits until no other run is writing, and catches up with what they wrote.
fn Store.take_turn(edit self) -> io.Lock {
  @refresh()  // Most of the reading is done here, where it holds nobody up.
  turn = io.lock("{@folder}/")
  @refresh()
  turn
}

// Every change to the books goes through here, during a turn.
fn Store.record(edit self, take event: Event, _turn: io.Lock) {
  if @books.refusal(event) is some(refusal) { fail refusal }
  @journal.append(json.encode(event))
  @books.apply(event)
}

pub fn Store.stage(edit self, edit transaction: Transaction, id: Name, action: Action) {
  @refresh()
  drafts.stage(edit transaction.changes, id, action, @books.ledger.records.get(id))
  month = transaction.changes[id].earliest_month() else return
  transaction.held = min(month, transaction.held else month)
}

// Returns the transaction's number, or none if it has no changes.
pub fn Store.commit(edit self, take transaction: Transaction) -> Int? {
  Transaction { author, changes, held } = take transaction
  month = try held
  turn = @take_turn()
  @record(:commit(Commit { author, at: Clock.now(), held: month, changes }), turn)
  @books.entries.size
}
