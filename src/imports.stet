// Works out what an import does, by comparing each row with its record and with the row that the
// books remember. This module is pure.
import ./books { Books }
import ./drafts { Field }
import ./records { Account, Change, Changes, Name, Record, Rows }

// Who wins a clash.
pub type Side = books | file

pub type FieldName = date | kind | category | amount | memo

fn field(record: Record, name: FieldName) -> Field {
  match name {
    :date => :date(record.date)
    :kind => :kind(record.account.kind)
    :category => :category(record.account.category)
    :amount => :amount(record.amount)
    :memo => :memo(record.memo)
  }
}

fn field_text(value: Field) -> Text {
  match value {
    :date(date) => "{date}"
    :kind(kind) => kind.name
    :category(category) => "\"{category}\""
    :amount(amount) => "{amount}"
    :memo(memo) => "\"{memo}\""
  }
}

pub type Difference = deleted | field(name: FieldName, in_books: Field, in_file: Field)
pub data Clash { id: Name, difference: Difference }

Clash is Shown {
  fn text(self) -> Text {
    match @difference {
      :deleted => "record {@id} was deleted"
      :field(name, in_books, in_file) =>
        "record {@id} has {name.name} {field_text(in_books)} in the books, "
          + "but {field_text(in_file)} in the file"
    }
  }
}

// There were clashes, and neither side was preferred.
pub data Unsettled { clashes: List<Clash> }

// A record, the row last imported for its id, and the new row.
data Versions { record: read Record, remembered: read Record?, row: read Record }

type Verdict = keep | revise | clash

fn Versions.verdict(self, name: FieldName) -> Verdict {
  (current, given) = (field(@record, name), field(@row, name))
  if given == current { return :keep }
  last = field(@remembered else return :clash, name)
  if given == last { :keep } else if current == last { :revise } else { :clash }
}

// Returns the version that this field is to come from.
fn Versions.source(self, name: FieldName, prefer: Side?) -> read Record {
  match @verdict(name) {
    :keep => @record
    :revise => @row
    :clash => if prefer == :file { @row } else { @record }
  }
}

fn Versions.merged(self, prefer: Side?) -> Record {
  Record {
    date: @source(:date, prefer).date,
    account: Account {
      kind: @source(:kind, prefer).account.kind,
      category: @source(:category, prefer).account.category,
    },
    amount: @source(:amount, prefer).amount,
    memo: @source(:memo, prefer).memo,
  }
}

// Returns the record as a row leaves it, given that the row isn't the remembered one.
fn outcome(books: Books, id: Name, row: Record, prefer: Side?) -> Record? {
  if books.ledger.records.get(id) is some(record) {
    return Versions { record, remembered: books.remembered.get(id), row }.merged(prefer)
  }

  if not books.has_had(id) or prefer == :file { row } else { none }
}

// Returns a row's clashes, given that it isn't the remembered one.
fn find_clashes(books: Books, id: Name, row: Record) -> List<Clash> {
  record = books.ledger.records.get(id) else {
    return if books.has_had(id) { [Clash { id, difference: :deleted }] } else { [] }
  }

  versions = Versions { record, remembered: books.remembered.get(id), row }
  FieldName.all
    .filter(name => versions.verdict(name) == :clash)
    .map(name => Clash { id, difference: :field(name, field(record, name), field(row, name)) })
}

// `changes` has only the records that change, and `imported` only the rows that aren't remembered
// already.
pub data Plan { changes: Changes = Map(), imported: Rows = Map() }

pub fn work_out(books: Books, rows: Rows, prefer: Side?) -> Plan {
  var plan = Plan {}, clashes = List<Clash>()
  for id, row in rows {
    if books.remembered.get(id) == row { continue }
    plan.imported[id] = row
    if prefer is none { clashes.append(find_clashes(books, id, row)) }
    (before, after) = (books.ledger.records.get(id), outcome(books, id, row, prefer))
    if before != after { plan.changes[id] = Change { before, after } }
  }

  if not clashes.is_empty() { fail Unsettled { clashes } }
  plan
}

// Counts an import's rows by what its changes do to their records.
pub fn counts(rows: Rows, changes: Changes) -> Text {
  added = changes.count((_, change) => change.before is none)
  "{added} added, {changes.size - added} updated, {rows.size - changes.size} unchanged"
}
