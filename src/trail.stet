// The audit trail, which links each adjustment to its record, its transaction and the month that it
// corrects.
import time { YearMonth }
import ./books { Books, Entry, as_closed, if_dated_in, total_effect }
import ./ledger { Cents, Column, Line }
import ./records { Changes, Name, Record }

// Half of a change: the old version of a record is reversed, and the new one is posted.
pub data Posting { entry: read Entry, id: read Name, record: read Record, is_reversal: Bool }

pub fn Posting.cents(self) -> Cents {
  if @is_reversal { -Cents(@record.amount.units) } else { @record.amount.units }
}

pub fn Posting.booked_in(self) -> YearMonth {
  ledger.booking_month(@record.month(), @entry.first_open)
}

pub fn Posting.is_adjustment(self) -> Bool { @booked_in() != @record.month() }

// Says which cells of the reports a posting belongs in, going by what the listings show of it.
spec fn counts_in(posting: Posting, line: Line, column: Column) -> Bool {
  posting.record.account == line.account and match column {
    :recorded => not posting.is_adjustment() and posting.booked_in() == line.month
    :adjustments => posting.is_adjustment() and posting.booked_in() == line.month
    :corrections => posting.is_adjustment() and ledger.is_dated_in(posting.record, line.month)
  }
}

spec fn total_posted(listed: [Posting], line: Line, column: Column) -> Int {
  listed.sum(posting => if counts_in(posting, line, column) { posting.cents() } else { 0 })
}

// Returns the postings, oldest first. A change that left its record as it was has none.
pub fn postings(books: Books) -> List<Posting> {
  // They add up to every figure in every report.
  claim every line: Line, column: Column {
    total_posted(result, line, column) == ledger.cell_at(books.ledger.figures, line, column)
  }

  var listed = List<Posting>()
  for at, entry in books.entries {
    invariant every line: Line, column: Column {
      total_posted(listed, line, column) == total_effect(books.entries[..at], line, column)
    }

    add_postings(edit listed, entry)
  }

  listed
}

fn add_postings(edit listed: List<Posting>, entry: Entry) {
  from entry

  claim every line: Line, column: Column {
    total_posted(listed, line, column)
      == total_posted(old listed, line, column)
        + ledger.net_effect(entry.commit.changes.entry_list(), entry.first_open, line, column)
  }

  for id, change in entry.commit.changes {
    invariant every line: Line, column: Column {
      total_posted(listed, line, column)
          + ledger.net_effect(_rest.entry_list(), entry.first_open, line, column)
        == total_posted(old listed, line, column)
          + ledger.net_effect(entry.commit.changes.entry_list(), entry.first_open, line, column)
    }

    if change.before == change.after { continue }
    if change.before is some(record) {
      listed.push(Posting { entry, id, record, is_reversal: true })
    }

    if change.after is some(record) {
      listed.push(Posting { entry, id, record, is_reversal: false })
    }
  }
}

// Returns a month's records as they were when it was sealed.
pub fn records_as_closed(books: Books, month: YearMonth) -> Map<Name, Record> {
  claim every id: Name { result.get(id) == as_closed(books.entries, month, id) }

  var by_id = Map<Name, Record>()
  for entry in books.entries {
    if ledger.booking_month(month, entry.first_open) == month {
      follow_changes(edit by_id, entry.commit.changes, month)
    }
  }

  by_id
}

fn follow_changes(edit by_id: Map<Name, Record>, changes: Changes, month: YearMonth) {
  claim every id: Name {
    by_id.get(id)
      == if changes.get(id) is some(change) {
        if_dated_in(change.after, month)
      } else {
        (old by_id).get(id)
      }
  }

  for id, change in changes {
    if change.after is some(record) and record.month() == month {
      by_id[id] = record
    } else {
      _ = by_id.swap_remove(id)
    }
  }
}
