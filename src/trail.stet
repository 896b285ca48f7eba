// The audit trail, which links each adjustment to its record, its transaction and the month that it
// corrects.
import time { YearMonth }
import ./books { Books, Entry }
import ./ledger { Cents }
import ./records { Change, Name, Record }

// Half of a change: the old version of a record is reversed, and the new one is posted.
pub data Posting { entry: read Entry, id: read Name, record: read Record, is_reversal: Bool }

pub fn Posting.cents(self) -> Cents {
  if @is_reversal { -Cents(@record.amount.units) } else { @record.amount.units }
}

pub fn Posting.booked_in(self) -> YearMonth {
  max(@record.month(), @entry.first_open else @record.month())
}

pub fn Posting.is_adjustment(self) -> Bool { @booked_in() != @record.month() }

// Visits the postings, oldest first. A change that left its record as it was has none.
pub fn each_posting(books: Books, visit: fn(Posting)) {
  for entry in books.entries {
    for id, change in entry.commit.changes {
      if change.before == change.after { continue }
      if change.before is some(record) { visit(Posting { entry, id, record, is_reversal: true }) }
      if change.after is some(record) { visit(Posting { entry, id, record, is_reversal: false }) }
    }
  }
}

// Returns a month's records as they were when it was sealed.
pub fn records_as_closed(books: Books, month: YearMonth) -> Map<Name, Record> {
  var by_id = Map<Name, Record>()
  each_posting(books, posting => {
    if posting.record.month() != month or posting.is_adjustment() { return }
    if posting.is_reversal {
      _ = by_id.swap_remove(posting.id)
    } else {
      by_id[posting.id] = posting.record
    }
  })

  by_id
}
