// The records, and each month's totals. This module is pure, and is the only one that can change
// a total.
import time { YearMonth }
import ./records { Account, Changes, Name, Record }

// Wide enough that no number of amounts can overflow it.
pub type Cents = i128

// One line of a month's report.
pub data Line { month: YearMonth, account: Account }

pub data Figures {
  recorded: Cents = 0,  // the month's own records
}

pub type Ledger {
  pub readonly records: Map<Name, Record> = Map(),
  pub readonly figures: Map<Line, Figures> = Map(),
}
  // Each line is the total of the records that now belong on it.
  claim every line: Line {
    figures_at(@figures, line).recorded
      == @records.values().sum(record => share_of_line(record, line))
  }

spec fn share_of_line(record: Record, line: Line) -> Int {
  is_in_month = record.date.year == line.month.year and record.date.month == line.month.month
  if is_in_month and record.account == line.account { record.amount.units } else { 0 }
}

spec fn figures_at(figures: Map<Line, Figures>, line: Line) -> Figures {
  figures.get(line) else Figures {}
}

pub fn Ledger.new() -> Ledger { Ledger {} }

// Returns the id of a record that's no longer as the writer of these changes saw it.
pub fn Ledger.find_conflict(self, changes: Changes) -> Name? {
  claim (result is none) == every id, change in changes { @records.get(id) == change.before }

  for id, change in changes {
    if @records.get(id) != change.before { return id }
  }

  none
}

pub fn Ledger.commit(edit self, changes: Changes) {
  // The changes are all made, and no other record is touched.
  claim every id: Name {
    @records.get(id)
      == if changes.get(id) is some(change) { change.after } else { (old @records).get(id) }
  }

  for id, change in changes { @replace(id, change.after) }
}

fn Ledger.replace(edit self, id: Name, after: Record?) {
  claim @records.get(id) == after
  claim every other: Name {
    other == id or @records.get(other) == (old @records).get(other)
  }

  if @records.swap_remove(id) is some(before) {
    post(edit @figures, before, -Cents(before.amount.units))
  }

  if after is some(record) {
    @records[id] = record
    post(edit @figures, record, record.amount.units)
  }
}

fn post(edit figures: Map<Line, Figures>, record: Record, cents: Cents) {
  line = Line { month: record.month(), account: record.account }
  figures.get_or_insert(line, Figures {}).recorded += cents
}
