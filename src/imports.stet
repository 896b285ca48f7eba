// Works out what an import does, by comparing each row with its record and with the row that the
// books remember. This module is pure.
import ./books { Books }
import ./fields { Field, FieldName, agree, field, field_text }
import ./records { Account, Change, Changes, Name, Plan, Record, Rows }

// Who wins a clash.
pub type Side = books | file

pub type Difference = deleted | field(name: FieldName, in_books: Field, in_file: Field)
pub data Clash { id: Name, difference: Difference }

Clash is Shown {
  fn text(self) -> Text {
    match @difference {
      :deleted => "record {@id} was deleted"
      :field(name, in_books, in_file) =>
        "record {@id} has {name.name} {field_text(in_books)} in the books, "
          + "but {field_text(in_file)} in the file"
    }
  }
}

// There were clashes, and neither side was preferred.
pub data Unsettled { clashes: List<Clash> }

spec fn is_as_remembered(version: Record, remembered: Record?, name: FieldName) -> Bool {
  remembered is some(last) and agree(version, last, name)
}

spec fn field_clashes(record: Record, remembered: Record?, row: Record, name: FieldName) -> Bool {
  not is_as_remembered(row, remembered, name)
    and not is_as_remembered(record, remembered, name)
    and not agree(record, row, name)
}

spec fn row_clashes(books: Books, id: Name, row: Record) -> Bool {
  remembered = books.remembered.get(id)
  if remembered == row { return false }
  record = books.ledger.records.get(id) else return books.has_had(id)
  any name in FieldName.all { field_clashes(record, remembered, row, name) }
}

pub spec fn has_clash(books: Books, rows: Rows) -> Bool {
  any id, row in rows { row_clashes(books, id, row) }
}

// Says whether `after` is what this row should make of its record.
spec fn is_outcome(books: Books, id: Name, row: Record, prefer: Side?, after: Record?) -> Bool {
  remembered = books.remembered.get(id)
  if remembered == row { return after == books.ledger.records.get(id) }
  record = books.ledger.records.get(id) else {
    return if books.has_had(id) and prefer != :file { after is none } else { after == row }
  }

  after is some(now) and every name: FieldName {
    is_kept = is_as_remembered(row, remembered, name)
      or field_clashes(record, remembered, row, name) and prefer != :file
    if is_kept { agree(now, record, name) } else { agree(now, row, name) }
  }
}

// Each row has its outcome, and nothing else is changed.
pub spec fn is_import(books: Books, rows: Rows, prefer: Side?, changes: Changes) -> Bool {
  every id: Name {
    record = books.ledger.records.get(id)
    if changes.get(id) is some(change) {
      change.before == record
        and change.after != record
        and rows.get(id) is some(row)
        and is_outcome(books, id, row, prefer, change.after)
    } else {
      rows.get(id) is not some(row) or is_outcome(books, id, row, prefer, record)
    }
  }
}

// No record is deleted or brought back, and a field changes only if it was as the till left it.
pub spec fn spares_handwork(books: Books, changes: Changes) -> Bool {
  every id, change in changes {
    change.after is some(now)
      and if books.ledger.records.get(id) is some(record) {
        every name: FieldName {
          agree(now, record, name) or is_as_remembered(record, books.remembered.get(id), name)
        }
      } else {
        not books.has_had(id)
      }
  }
}

pub spec fn remembers_all(books: Books, rows: Rows) -> Bool {
  every id, row in rows { books.remembered.get(id) == row }
}

// A record, the row last imported for its id, and the new row.
data Versions { record: read Record, remembered: read Record?, row: read Record }

type Verdict = keep | revise | clash

fn Versions.verdict(self, name: FieldName) -> Verdict {
  (current, given) = (field(@record, name), field(@row, name))
  if given == current { return :keep }
  last = field(@remembered else return :clash, name)
  if given == last { :keep } else if current == last { :revise } else { :clash }
}

// Returns the version that this field is to come from.
fn Versions.source(self, name: FieldName, prefer: Side?) -> read Record {
  match @verdict(name) {
    :keep => @record
    :revise => @row
    :clash => if prefer == :file { @row } else { @record }
  }
}

fn Versions.merged(self, prefer: Side?) -> Record {
  Record {
    date: @source(:date, prefer).date,
    account: Account {
      kind: @source(:kind, prefer).account.kind,
      category: @source(:category, prefer).account.category,
    },
    amount: @source(:amount, prefer).amount,
    memo: @source(:memo, prefer).memo,
  }
}

// Returns the record as a row leaves it, given that the row isn't the remembered one.
fn outcome(books: Books, id: Name, row: Record, prefer: Side?) -> Record? {
  claim books.remembered.get(id) == row or is_outcome(books, id, row, prefer, result)

  if books.ledger.records.get(id) is some(record) {
    return Versions { record, remembered: books.remembered.get(id), row }.merged(prefer)
  }

  if not books.has_had(id) or prefer == :file { row } else { none }
}

// Returns a row's clashes, given that it isn't the remembered one.
fn find_clashes(books: Books, id: Name, row: Record) -> List<Clash> {
  claim books.remembered.get(id) == row or result.is_empty() != row_clashes(books, id, row)

  record = books.ledger.records.get(id) else {
    return if books.has_had(id) { [Clash { id, difference: :deleted }] } else { [] }
  }

  versions = Versions { record, remembered: books.remembered.get(id), row }
  FieldName.all
    .filter(name => versions.verdict(name) == :clash)
    .map(name => Clash { id, difference: :field(name, field(record, name), field(row, name)) })
}

pub fn work_out(books: Books, rows: Rows, prefer: Side?) -> Plan {
  // It follows the rule for each row, and is refused exactly if a clash is left unsettled.
  claim fails == (prefer is none and has_clash(books, rows))
  claim if succeeds { is_import(books, rows, prefer, result.changes) }
  claim if succeeds {
    every id: Name {
      if rows.get(id) == books.remembered.get(id) {
        not result.imported.has(id)
      } else {
        result.imported.get(id) == rows.get(id)
      }
    }
  }

  // The bookkeeper's work isn't undone unless that's asked for, and a repeat has nothing to save.
  claim if succeeds and prefer != :file { spares_handwork(books, result.changes) }
  claim if remembers_all(books, rows) { succeeds and result.imported.is_empty() }
  claim if succeeds and result.imported.is_empty() { result.changes.is_empty() }

  var plan = Plan {}, clashes = List<Clash>()
  for id, row in rows {
    if books.remembered.get(id) == row { continue }
    plan.imported[id] = row
    if prefer is none { clashes.append(find_clashes(books, id, row)) }
    (before, after) = (books.ledger.records.get(id), outcome(books, id, row, prefer))
    if before != after { plan.changes[id] = Change { before, after } }
  }

  if not clashes.is_empty() { fail Unsettled { clashes } }
  plan
}

// Returns the clashes that `work_out` would refuse these rows for.
pub fn unsettled_clashes(books: Books, rows: Rows, prefer: Side?) -> List<Clash> {
  claim result.is_empty() != (prefer is none and has_clash(books, rows))

  var clashes = List<Clash>()
  if prefer is not none { return clashes }
  for id, row in rows {
    if books.remembered.get(id) != row { clashes.append(find_clashes(books, id, row)) }
  }

  clashes
}

// Returns the ids that an import leaves with no record, apart from those that it refuses as
// clashes.
pub fn left_deleted(books: Books, rows: Rows, prefer: Side?) -> List<Name> {
  claim every id: Name {
    result.has(id)
      == (rows.get(id) is some(row)
        and is_outcome(books, id, row, prefer, none)
        and not (prefer is none and row_clashes(books, id, row)))
  }

  var ids = List<Name>()
  for id, row in rows {
    if books.ledger.records.has(id) { continue }
    if books.remembered.get(id) == row or prefer == :books and books.has_had(id) { ids.push(id) }
  }

  ids
}

// Counts an import's rows by what its changes do to their records.
pub fn counts(rows: Rows, changes: Changes) -> Text {
  added = changes.count((_, change) => change.before is none)
  "{added} added, {changes.size - added} updated, {rows.size - changes.size} unchanged"
}
