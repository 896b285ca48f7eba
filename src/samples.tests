// Short ways to write the values that tests need.
import time { Date, YearMonth }
import ./books { Books, Commit, Event }
import ./records { Account, Amount, Change, Changes, Name, Record, Rows }

pub const january = YearMonth { year: 2027, month: 1 }
pub const february = YearMonth { year: 2027, month: 2 }
pub const march = YearMonth { year: 2027, month: 3 }

pub fn sale(date: Str, category: Name, amount: Amount) -> Record {
  Record {
    date: Date.parse(date) else panic("a sample's date is valid"),
    account: Account { kind: :sale, category },
    amount,
  }
}

pub fn change(id: Name, before: Record?, after: Record?) -> Changes {
  Map.of_pairs([(id, Change { before, after })])
}

pub fn committing(
  changes: Changes,
  held: YearMonth? = january,
  at: Moment = Moment.epoch(),
  imported: Rows = Map(),
) -> Event {
  :commit(Commit { author: "ann", at, held, changes, imported })
}

// Commits a change that leaves one record like this.
pub fn set_record(
  edit books: Books,
  id: Name,
  after: Record?,
  held: YearMonth = january,
  imported: Rows = Map(),
) {
  books.apply(committing(change(id, books.ledger.records.get(id), after), held, imported: imported))
}
