import ./samples { change, sale, set_record }

fn bread(amount: records.Amount) -> Record { sale("2027-01-05", "bread", amount) }

fn one_row(row: Record) -> Rows { Map.of_pairs([("a", row)]) }

// Returns books in which a sale of bread for 1.00 was imported or added, and then left like this.
fn corrected_to(record: Record?, was_imported: Bool = true) -> Books {
  var books = Books.new()
  imported = if was_imported { one_row(bread(1.00)) } else { Rows() }
  set_record(edit books, "a", bread(1.00), imported: imported)
  set_record(edit books, "a", record)
  books
}

fn clashes(books: Books, row: Record) -> List<Text> {
  _ = work_out(books, one_row(row), none) catch e { return e.clashes.map(clash => "{clash}") }
  []
}

const preferences: [Side?; 3] = [none, :books, :file]

test "an id that the books have never had is added" {
  expect work_out(Books.new(), one_row(bread(1.00)), each(preferences))
    == Plan { changes: change("a", none, bread(1.00)), imported: one_row(bread(1.00)) }
}

test "the remembered row changes nothing, and nor does leaving it out" {
  books = corrected_to(each(some(bread(1.00)), some(bread(2.00)), none))
  expect work_out(books, each(one_row(bread(1.00)), Rows()), each(preferences)) == Plan {}
}

test "a revision keeps a correction to another field" {
  cake = sale("2027-01-05", "cake", 1.00)
  expect work_out(corrected_to(cake), one_row(bread(2.00)), each(preferences)) == Plan {
    changes: change("a", cake, Record { ..cake, amount: 2.00 }),
    imported: one_row(bread(2.00)),
  }
}

test "a row that agrees with its record is only remembered" {
  books = corrected_to(bread(2.00), each(true, false))
  expect work_out(books, one_row(bread(2.00)), each(preferences))
    == Plan { imported: one_row(bread(2.00)) }
}

test "a preference settles the clashing field, and no other" {
  record = sale("2027-01-05", "cake", 2.00)
  row = sale("2027-01-06", "bread", 3.00)
  expect clashes(corrected_to(record), row)
    == ["record a has amount 2.00 in the books, but 3.00 in the file"]
  (prefer, amount) = each((Side.books, record.amount), (Side.file, row.amount))
  expect work_out(corrected_to(record), one_row(row), prefer) == Plan {
    changes: change("a", record, sale("2027-01-06", "cake", amount)),
    imported: one_row(row),
  }
}

test "a record that was never imported clashes wherever it differs" {
  var row = Record { ..sale("2027-01-06", "rent", 2.00), memo: "due" }
  row.account.kind = :expense
  books = corrected_to(bread(1.00), was_imported: false)
  expect clashes(books, row) == [
    "record a has date 2027-01-05 in the books, but 2027-01-06 in the file",
    "record a has kind sale in the books, but expense in the file",
    `record a has category "bread" in the books, but "rent" in the file`,
    "record a has amount 1.00 in the books, but 2.00 in the file",
    `record a has memo "" in the books, but "due" in the file`,
  ]
  expect work_out(books, one_row(row), :books) == Plan { imported: one_row(row) }
  expect work_out(books, one_row(row), :file).changes == change("a", bread(1.00), row)
}

test "a deleted record clashes, whether or not it was imported" {
  (books, rows) = (corrected_to(none, each(true, false)), one_row(bread(2.00)))
  expect clashes(books, bread(2.00)) == ["record a was deleted"]
  expect work_out(books, rows, :books) == Plan { imported: rows }
  restored = work_out(books, rows, :file)
  expect restored == Plan { changes: change("a", none, bread(2.00)), imported: rows }
  expect counts(rows, restored.changes) == "1 added, 0 updated, 0 unchanged"
}
