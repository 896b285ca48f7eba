import ./records { Amount }
import ./samples { change, february, january, sale }

fn Ledger.put(edit self, id: Name, after: Record?) { @commit(change(id, @records.get(id), after)) }

fn Ledger.sales(self, month: YearMonth, category: Name) -> Figures {
  @figures.get(Line { month, account: Account { kind: :sale, category } }) else Figures {}
}

test "an open month's totals follow its records" {
  var ledger = Ledger.new()
  ledger.put("a", sale("2027-01-31", "bread", 10.00))
  ledger.put("b", sale("2027-01-01", "bread", 2.50))
  expect ledger.sales(january, "bread") == Figures { recorded: 1250 }

  ledger.put("a", sale("2027-02-01", "cake", 11.00))
  expect ledger.sales(january, "bread") == Figures { recorded: 250 }
  expect ledger.sales(february, "cake") == Figures { recorded: 1100 }

  ledger.put("b", none)
  expect ledger.sales(january, "bread") == Figures {}
}

test "the largest amounts add up and reverse exactly" {
  var ledger = Ledger.new()
  lowest = sale("2027-01-05", "bread", Amount.units(Int.min_value()))
  ledger.put("a", lowest)
  ledger.put("b", lowest)
  expect ledger.sales(january, "bread").recorded == -18_446_744_073_709_551_616

  ledger.put("a", none)
  expect ledger.sales(january, "bread").recorded == Int.min_value()
}

test "a change conflicts if its record isn't as the writer saw it" {
  (seen, newer) = (sale("2027-01-05", "bread", 1.00), sale("2027-01-05", "bread", 2.00))
  var ledger = Ledger.new()
  ledger.put("a", newer)
  expect ledger.find_conflict(change("a", newer, none)) is none
  expect ledger.find_conflict(change("a", seen, none)) == "a"
  expect ledger.find_conflict(change("a", none, seen)) == "a"
  expect ledger.find_conflict(change("b", seen, newer)) == "b"
}
