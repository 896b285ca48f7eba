import ./samples { change, committing, february, january, march, sale }

const noon = Moment.from_seconds(1_800_000_000)
const deadline = noon + 30s

fn adding(id: Name, date: Str, held: YearMonth, at: Moment = noon) -> Event {
  committing(change(id, none, sale(date, "bread", 1.00)), held, at)
}

fn barrier_on(month: YearMonth) -> Event { :barrier(Barrier { month, deadline }) }

fn Books.finish_close(edit self, month: YearMonth) {
  @apply(:seal(Seal { month, at: deadline, snapshot: @snapshot(month) }))
}

fn closing_january() -> Books {
  var books = Books.new()
  books.apply(adding("a", "2027-01-05", january))
  books.apply(barrier_on(january))
  books
}

test "a barrier lets in only earlier writers, and only until its deadline" {
  books = closing_january()
  expect books.refusal(adding("b", "2027-01-06", january, deadline - 1us)) is none
  expect books.refusal(adding("b", "2027-01-06", january, deadline)) == :behind_barrier(january)
  expect books.refusal(adding("b", each("2027-01-31", "2026-12-01"), february))
    == :behind_barrier(january)
  expect books.refusal(adding("b", "2027-02-01", february, deadline)) is none
}

test "moving a record out of the closing month touches that month" {
  books = closing_january()
  changes = change("a", books.ledger.records.get("a"), sale("2027-03-01", "bread", 1.00))
  expect books.refusal(committing(changes, february, noon)) == :behind_barrier(january)
}

test "whoever was held back can commit after the seal" {
  var books = closing_january()
  books.finish_close(january)
  books.apply(adding("b", "2027-01-06", february))
  expect books.entries.map(entry => (entry.number, entry.first_open))
    == [(1, none), (2, some(february))]
}

test "a commit that didn't see the latest record is refused" {
  expect closing_january().refusal(adding("a", "2027-01-06", january)) == :conflict("a")
}

test "a standing barrier can only be brought forward" {
  books = closing_january()
  expect books.refusal(:barrier(Barrier { month: january, deadline: noon })) is none
  expect books.refusal(:barrier(Barrier { month: january, deadline: deadline + 1s }))
    == :longer_grace
  expect books.refusal(barrier_on(february)) == :already_closing(january)
}

test "months close in order, though empty ones may be passed over" {
  var books = Books.new()
  expect books.refusal(barrier_on(YearMonth { year: 9999, month: 12 })) == :last_month
  books.apply(adding("a", "2027-01-05", january))
  expect books.refusal(barrier_on(february)) == :earlier_month_open(january)

  books.apply(barrier_on(january))
  books.finish_close(january)
  expect books.refusal(barrier_on(january)) == :already_closed(january)
  expect books.refusal(barrier_on(february)) is none
  expect books.refusal(barrier_on(march)) == :skips_to_empty_month(february)

  books.apply(adding("b", "2027-03-05", march))
  expect books.refusal(barrier_on(march)) is none
  books.apply(adding("c", "2027-01-06", february))
  expect books.refusal(barrier_on(march)) == :earlier_month_open(february)
}

test "a seal needs its barrier, and the right totals" {
  seal = Event.seal(Seal { month: january, at: noon, snapshot: Map() })
  expect Books.new().refusal(seal) == :no_barrier
  expect closing_january().refusal(seal) == :wrong_snapshot
}

test "the last row for each id is remembered, and no barrier holds that back" {
  (first, second) = (sale("2027-01-05", "bread", 1.00), sale("2027-01-05", "bread", 2.00))
  var books = closing_january()
  books.apply(committing(Map(), none, noon, Map.of_pairs([("a", first), ("b", first)])))
  books.apply(committing(Map(), none, noon, Map.of_pairs([("a", second)])))
  expect books.remembered == Map.of_pairs([("a", second), ("b", first)])
  expect books.ledger.records.values() == [first]
}

test "the books have had a deleted record, but not one that was never committed" {
  record = sale("2027-01-05", "bread", 1.00)
  var books = Books.new()
  books.apply(committing(change("a", none, none), held: none))
  expect not books.has_had("a")
  books.apply(committing(change("a", none, record), held: none))
  expect books.has_had("a")
  books.apply(committing(change("a", record, none), held: none))
  expect books.has_had("a") and not books.has_had("b")
}
