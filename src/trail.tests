import ./books { Barrier, Commit, Seal }
import ./ledger { Figures, Line }
import ./model { Edit }
import ./records { Amount }
import ./samples { change, january, sale }

type Step = change(Edit) | close

fn books_after(steps: [Step]) -> Books {
  var books = Books.new(), month = january
  at = Moment.epoch()
  for step in steps {
    match step {
      :change(Edit { id, sale: wanted }) => {
        after =
          wanted.map(it => sale("2027-0{it.month}-01", it.category.name, Amount.units(it.cents)))
        changes = change(id.name, books.ledger.records.get(id.name), after)
        books.apply(:commit(Commit { author: "ann", at, held: month, changes }))
      }
      :close => {
        books.apply(:barrier(Barrier { month, deadline: at }))
        books.apply(:seal(Seal { month, at, snapshot: books.snapshot(month) }))
        month = month.plus_months(1) else panic("a test has few steps")
      }
    }
  }

  books
}

test "the trail accounts for every total" (steps: List<Step>) {
  books = books_after(steps)
  var left = copy books.ledger.figures
  for posting in postings(books) {
    own = Line { month: posting.record.month(), account: posting.record.account }
    if posting.is_adjustment() {
      left[own].corrections -= posting.cents()
      left[Line { ..own, month: posting.booked_in() }].adjustments -= posting.cents()
    } else {
      left[own].recorded -= posting.cents()
    }
  }

  expect left.all((_, figures) => figures == Figures {})
}

test "later steps never change a snapshot" (earlier: List<Step>, later: List<Step>) {
  at_close = books_after(earlier + [:close])
  month = at_close.seals[at_close.seals.size - 1].month
  var expected = copy at_close.ledger.records
  expected.retain((_, record) => record.month() == month)
  expect records_as_closed(books_after(earlier + [:close] + later), month) == expected
}
