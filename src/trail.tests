import ./books { Barrier, Seal }
import ./ledger { Figures, Line }
import ./model { Edit, Item }
import ./records { Amount }
import ./samples { sale, set_record }

type Step = change(Edit) | close

fn record_of(item: Item) -> Record {
  var record = sale(item.date(), item.category.name, Amount.units(item.cents))
  if item.kind is :expense { record.account.kind = :expense }
  record
}

fn books_after(steps: [Step]) -> Books {
  var books = Books.new(), month = YearMonth { year: 2027, month: 11 }
  at = Moment.epoch()
  for step in steps {
    match step {
      :change(Edit { id, item }) =>
        set_record(edit books, id.name, item.map(it => record_of(it)), month)
      :close => {
        books.apply(:barrier(Barrier { month, deadline: at }))
        books.apply(:seal(Seal { month, at, snapshot: books.snapshot(month) }))
        month = month.plus_months(1) else panic("a test has few steps")
      }
    }
  }

  books
}

test "the trail accounts for every total" (steps: List<Step>) {
  books = books_after(steps)
  var left = copy books.ledger.figures
  for posting in postings(books) {
    own = Line { month: posting.record.month(), account: posting.record.account }
    if posting.is_adjustment() {
      left[own].corrections -= posting.cents()
      left[Line { ..own, month: posting.booked_in() }].adjustments -= posting.cents()
    } else {
      left[own].recorded -= posting.cents()
    }
  }

  expect left.all((_, figures) => figures == Figures {})
}

test "later steps never change a snapshot" (earlier: List<Step>, later: List<Step>) {
  at_close = books_after(earlier + [:close])
  month = at_close.seals[at_close.seals.size - 1].month
  var expected = copy at_close.ledger.records
  expected.retain((_, record) => record.month() == month)
  expect records_as_closed(books_after(earlier + [:close] + later), month) == expected
}
