// The records, and each month's totals. This module is pure, and is the only one that can change
// a total.
import time { YearMonth }
import ./records { Account, Change, Changes, Kind, Name, Record }

// Wide enough that no number of amounts can overflow it.
pub type Cents = i128

// One line of a month's report.
pub data Line { month: YearMonth, account: Account }

// A later edit to a closed month counts twice: among that month's `corrections`, and among the
// `adjustments` of the month that was next open.
pub data Figures {
  recorded: Cents = 0,     // the month's own records, until it was closed
  adjustments: Cents = 0,  // edits to earlier months, which were booked in this one
  corrections: Cents = 0,  // edits to this month, which were booked in later ones
}

// The total with adjustments. Once the month is closed, this is its total as closed.
pub fn Figures.booked(self) -> Cents { @recorded + @adjustments }

pub fn Figures.corrected(self) -> Cents { @recorded + @corrections }

pub fn Figures.add(edit self, other: Figures, sign: Int) {
  @recorded += sign * other.recorded
  @adjustments += sign * other.adjustments
  @corrections += sign * other.corrections
}

// Every month before `first_open` is closed. It's none until the first close.
pub type Ledger {
  pub readonly records: Map<Name, Record> = Map(),
  pub readonly figures: Map<Line, Figures> = Map(),
  pub readonly first_open: YearMonth? = none,
}
  // Each line, as corrected, is the total of the records that now belong on it.
  claim every line: Line {
    corrected_at(@figures, line) == @records.values().sum(record => share_of_line(record, line))
  }
  // Across all months, each account's total with adjustments is that of the corrected records.
  claim every account: Account {
    booked_total(@figures, account)
      == @records.values().sum(record => share_of_account(record, account))
  }
  // An open month has no corrections, so what a seal keeps as recorded is the total of its records.
  claim every line: Line {
    is_before(line.month, @first_open) or figures_at(@figures, line).corrections == 0
  }
  // The first two hold of the subtotals too.
  claim every month: YearMonth, kind: Kind {
    subtotal(@figures, month, kind, :recorded) + subtotal(@figures, month, kind, :corrections)
      == dated_total(@records, month, kind)
  }
  claim every kind: Kind {
    booked_total_of_kind(@figures, kind) == total_of_kind(@records, kind)
  }
  // A closed month stays closed, and its totals as closed never change.
  claim every method {
    every line: Line {
      if is_before(line.month, old @first_open) {
        is_before(line.month, @first_open) and is_same_as_closed(old @figures, @figures, line)
      }
    }
  }
  claim every method {
    keeps_closed_subtotals(old @figures, @figures, old @first_open)
  }

pub spec fn is_before(month: YearMonth, limit: YearMonth?) -> Bool {
  limit is some(first) and 12 * month.year + month.month < 12 * first.year + first.month
}

pub spec fn figures_at(figures: Map<Line, Figures>, line: Line) -> Figures {
  figures.get(line) else Figures {}
}

spec fn share_of_account(record: Record, account: Account) -> Int {
  if record.account == account { record.amount.units } else { 0 }
}

spec fn belongs_on(record: Record, line: Line) -> Bool {
  is_dated_in(record, line.month) and record.account == line.account
}

spec fn share_of_line(record: Record, line: Line) -> Int {
  if belongs_on(record, line) { record.amount.units } else { 0 }
}

spec fn corrected_at(figures: Map<Line, Figures>, line: Line) -> Int {
  figures_at(figures, line).recorded + figures_at(figures, line).corrections
}

pub spec fn is_same_as_closed(
  was: Map<Line, Figures>,
  now: Map<Line, Figures>,
  line: Line,
) -> Bool {
  figures_at(now, line).recorded == figures_at(was, line).recorded
    and figures_at(now, line).adjustments == figures_at(was, line).adjustments
}

spec fn booked_total(figures: Map<Line, Figures>, account: Account) -> Int {
  figures.entry_list().sum(entry => {
    if entry.key.account == account { entry.value.recorded + entry.value.adjustments } else { 0 }
  })
}

pub type Column = recorded | adjustments | corrections

pub spec fn cell(figures: Figures, column: Column) -> Int {
  match column {
    :recorded => figures.recorded
    :adjustments => figures.adjustments
    :corrections => figures.corrections
  }
}

pub spec fn subtotal(
  figures: Map<Line, Figures>,
  month: YearMonth,
  kind: Kind,
  column: Column,
) -> Int {
  figures.entry_list().sum(entry => {
    if entry.key.month == month and entry.key.account.kind == kind {
      cell(entry.value, column)
    } else {
      0
    }
  })
}

pub spec fn keeps_closed_subtotals(
  was: Map<Line, Figures>,
  now: Map<Line, Figures>,
  first_open: YearMonth?,
) -> Bool {
  every month: YearMonth, kind: Kind {
    if is_before(month, first_open) {
      subtotal(now, month, kind, :recorded) == subtotal(was, month, kind, :recorded)
        and subtotal(now, month, kind, :adjustments) == subtotal(was, month, kind, :adjustments)
    }
  }
}

pub spec fn is_dated_in(record: Record, month: YearMonth) -> Bool {
  record.date.year == month.year and record.date.month == month.month
}

pub spec fn dated_total(records: Map<Name, Record>, month: YearMonth, kind: Kind) -> Int {
  records.values().sum(record => {
    if is_dated_in(record, month) and record.account.kind == kind { record.amount.units } else { 0 }
  })
}

pub spec fn booked_total_of_kind(figures: Map<Line, Figures>, kind: Kind) -> Int {
  figures.entry_list().sum(entry => {
    if entry.key.account.kind == kind { entry.value.recorded + entry.value.adjustments } else { 0 }
  })
}

pub spec fn total_of_kind(records: Map<Name, Record>, kind: Kind) -> Int {
  records.values().sum(record => if record.account.kind == kind { record.amount.units } else { 0 })
}

// Only a closed month gets corrections, and only the next open one gets adjustments.
spec fn is_booked_in_turn(
  was: Map<Line, Figures>,
  now: Map<Line, Figures>,
  line: Line,
  first_open: YearMonth?,
) -> Bool {
  (is_before(line.month, first_open)
      or figures_at(now, line).corrections == figures_at(was, line).corrections)
    and (first_open == line.month
      or figures_at(now, line).adjustments == figures_at(was, line).adjustments)
}

// Returns the month that books a change to a record of this month: its own, unless that's closed.
pub fn booking_month(month: YearMonth, first_open: YearMonth?) -> YearMonth {
  claim if is_before(month, first_open) {
    first_open == result and result != month
  } else {
    result == month
  }

  if first_open is some(first) and month < first { first } else { month }
}

// What one version of a record adds to a cell, if it's posted while these months are closed.
pub spec fn effect(version: Record?, first_open: YearMonth?, line: Line, column: Column) -> Int {
  record = version else return 0
  if lands_in(record, first_open, line, column) { record.amount.units } else { 0 }
}

pub spec fn lands_in(record: Record, first_open: YearMonth?, line: Line, column: Column) -> Bool {
  is_late = is_before(YearMonth { year: record.date.year, month: record.date.month }, first_open)
  record.account == line.account and match column {
    :recorded => not is_late and is_dated_in(record, line.month)
    :adjustments => is_late and first_open == line.month
    :corrections => is_late and is_dated_in(record, line.month)
  }
}

pub spec fn net_effect(
  changes: [MapEntry<Name, Change>],
  first_open: YearMonth?,
  line: Line,
  column: Column,
) -> Int {
  changes.sum(entry => {
    effect(entry.value.after, first_open, line, column)
      - effect(entry.value.before, first_open, line, column)
  })
}

pub spec fn cell_at(figures: Map<Line, Figures>, line: Line, column: Column) -> Int {
  cell(figures_at(figures, line), column)
}

pub fn Ledger.new() -> Ledger { Ledger {} }

pub fn Ledger.is_closed(self, month: YearMonth) -> Bool {
  claim result == is_before(month, @first_open)

  @first_open is some(first) and month < first
}

// Returns the id of a record that's no longer as the writer of these changes saw it.
pub fn Ledger.find_conflict(self, changes: Changes) -> Name? {
  claim (result is none) == every id, change in changes { @records.get(id) == change.before }

  for id, change in changes {
    if @records.get(id) != change.before { return id }
  }

  none
}

pub fn Ledger.commit(edit self, changes: Changes) {
  proved require every id, change in changes { @records.get(id) == change.before }

  // The changes are all made, and no other record is touched.
  claim every id: Name {
    @records.get(id)
      == if changes.get(id) is some(change) { change.after } else { (old @records).get(id) }
  }

  // They all meet the same closed months, and any adjustments go to the next open one.
  claim @first_open == old @first_open
  claim every line: Line { is_booked_in_turn(old @figures, @figures, line, @first_open) }

  // Each cell moves by just what the changes say.
  claim every line: Line, column: Column {
    cell_at(@figures, line, column)
      == cell_at(old @figures, line, column)
        + net_effect(changes.entry_list(), @first_open, line, column)
  }

  for id, change in changes {
    invariant every other, pending in changes {
      not _rest.has(other) or @records.get(other) == pending.before
    }

    invariant every line: Line, column: Column {
      cell_at(@figures, line, column) + net_effect(_rest.entry_list(), @first_open, line, column)
        == cell_at(old @figures, line, column)
          + net_effect(changes.entry_list(), @first_open, line, column)
    }

    @remove(id)
    if change.after is some(record) { @insert(id, record) }
  }
}

fn Ledger.remove(edit self, id: Name) {
  claim not @records.has(id) and @first_open == old @first_open
  claim every other: Name {
    other == id or @records.get(other) == (old @records).get(other)
  }

  claim every line: Line, column: Column {
    cell_at(@figures, line, column)
      == cell_at(old @figures, line, column)
        - effect((old @records).get(id), @first_open, line, column)
  }

  record = @records.swap_remove(id) else return
  post(edit @figures, record, -Cents(record.amount.units), @first_open)
}

fn Ledger.insert(edit self, id: Name, record: Record) {
  require not @records.has(id)
  claim @records.get(id) == record and @first_open == old @first_open
  claim every other: Name {
    other == id or @records.get(other) == (old @records).get(other)
  }

  claim every line: Line, column: Column {
    cell_at(@figures, line, column)
      == cell_at(old @figures, line, column) + effect(record, @first_open, line, column)
  }

  @records[id] = record
  post(edit @figures, record, record.amount.units, @first_open)
}

// Closes this month, and any before it that are still open.
pub fn Ledger.seal(edit self, month: YearMonth) {
  require not @is_closed(month)
  claim @is_closed(month) and @first_open == month.plus_months(1)
  claim identical(self, Ledger { ..old self, first_open: @first_open })

  @first_open = month.plus_months(1) else panic("the calendar's last month is never closed")
}

fn post(edit figures: Map<Line, Figures>, record: Record, cents: Cents, first_open: YearMonth?) {
  claim every line: Line {
    corrected_at(figures, line)
      == corrected_at(old figures, line) + if belongs_on(record, line) { cents } else { 0 }
  }

  claim every account: Account {
    booked_total(figures, account)
      == booked_total(old figures, account) + if record.account == account { cents } else { 0 }
  }

  claim every line: Line {
    if is_before(line.month, first_open) { is_same_as_closed(old figures, figures, line) }
  }

  claim every line: Line { is_booked_in_turn(old figures, figures, line, first_open) }
  claim every line: Line, column: Column {
    cell_at(figures, line, column)
      == cell_at(old figures, line, column)
        + if lands_in(record, first_open, line, column) { cents } else { 0 }
  }

  claim keeps_closed_subtotals(old figures, figures, first_open)
  claim every month: YearMonth, kind: Kind {
    subtotal(figures, month, kind, :recorded) + subtotal(figures, month, kind, :corrections)
      == subtotal(old figures, month, kind, :recorded)
        + subtotal(old figures, month, kind, :corrections)
        + if is_dated_in(record, month) and record.account.kind == kind { cents } else { 0 }
  }

  claim every kind: Kind {
    booked_total_of_kind(figures, kind)
      == booked_total_of_kind(old figures, kind)
        + if record.account.kind == kind { cents } else { 0 }
  }

  own = Line { month: record.month(), account: record.account }
  booked_in = booking_month(own.month, first_open)
  if booked_in != own.month {
    figures.get_or_insert(own, Figures {}).corrections += cents
    figures.get_or_insert(Line { ..own, month: booked_in }, Figures {}).adjustments += cents
  } else {
    figures.get_or_insert(own, Figures {}).recorded += cents
  }
}
