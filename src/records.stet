// A record of a sale or an expense, and a change to one.
import time { Date, YearMonth }

// A negative amount is a refund.
pub type Amount = Decimal(2)

// Reports print these texts, so none may hold a line break or a terminal's control code.
pub type Memo = Text where is_printable(it)
pub type Name = Text where not it.is_empty() and is_printable(it)

fn is_printable(text: Str) -> Bool {
  for char in text.chars {
    if char.is_unsafe_to_print() or char is '\t' | '\n' | '\r' { return false }
  }

  true
}

// `sign` is how the kind counts toward the net total.
pub table Kind | plural: Str | sign: Int {
  sale         | "sales"     | 1
  expense      | "expenses"  | -1
}

// What a month's records are totaled by.
pub data Account { kind: Kind, category: Name }

pub data Record { date: Date, account: Account, amount: Amount, memo: Memo = "" }

pub fn Record.month(self) -> YearMonth {
  claim result.year == @date.year and result.month == @date.month

  @date.year_month()
}

// `before` is the record as its writer saw it, and is none for a new one. `after` is none if the
// record is deleted.
pub data Change { before: Record?, after: Record? }

// A change touches the month that the record leaves, as well as the one that it goes to.
pub fn Change.earliest_month(self) -> YearMonth? {
  was = @before else return @after?.month()
  now = @after else return was.month()
  min(was.month(), now.month())
}

// All that one transaction does, by the id of the record.
pub type Changes = Map<Name, Change>

// Rows of the till's exports as it gave them, by id.
pub type Rows = Map<Name, Record>

// What an import or an undo is to save. `changes` has only the records that change, and `imported`
// only the rows that aren't remembered already.
pub data Plan { changes: Changes = Map(), imported: Rows = Map() }

expect Name.of("Café rent") is not none
expect Name.of(each("", "a\nb", "a\tb", "\u{1b}[2J", "a\u{202e}b")) is none
