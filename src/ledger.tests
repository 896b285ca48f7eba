import ./records { Amount }
import ./samples { change, february, january, march, sale }

fn Ledger.put(edit self, id: Name, after: Record?) { @commit(change(id, @records.get(id), after)) }

fn Ledger.sales(self, month: YearMonth, category: Name) -> Figures {
  @figures.get(Line { month, account: Account { kind: :sale, category } }) else Figures {}
}

test "an open month's totals follow its records" {
  var ledger = Ledger.new()
  ledger.put("a", sale("2027-01-31", "bread", 10.00))
  ledger.put("b", sale("2027-01-01", "bread", 2.50))
  expect ledger.sales(january, "bread") == Figures { recorded: 1250 }

  ledger.put("a", sale("2027-02-01", "cake", 11.00))
  expect ledger.sales(january, "bread") == Figures { recorded: 250 }
  expect ledger.sales(february, "cake") == Figures { recorded: 1100 }

  ledger.put("b", none)
  expect ledger.sales(january, "bread") == Figures {}
}

test "the largest amounts add up and reverse exactly" {
  var ledger = Ledger.new()
  lowest = sale("2027-01-05", "bread", Amount.units(Int.min_value()))
  ledger.put("a", lowest)
  ledger.put("b", lowest)
  expect ledger.sales(january, "bread").recorded == -18_446_744_073_709_551_616

  ledger.put("a", none)
  expect ledger.sales(january, "bread").recorded == Int.min_value()
}

test "a change conflicts if its record isn't as the writer saw it" {
  (seen, newer) = (sale("2027-01-05", "bread", 1.00), sale("2027-01-05", "bread", 2.00))
  var ledger = Ledger.new()
  ledger.put("a", newer)
  expect ledger.find_conflict(change("a", newer, none)) is none
  expect ledger.find_conflict(change("a", seen, none)) == "a"
  expect ledger.find_conflict(change("a", none, seen)) == "a"
  expect ledger.find_conflict(change("b", seen, newer)) == "b"
}

fn closed_january() -> Ledger {
  var ledger = Ledger.new()
  ledger.put("a", sale("2027-01-31", "bread", 10.00))
  ledger.seal(january)
  ledger
}

test "a new amount in a closed month is an adjustment in the next open one" {
  var ledger = closed_january()
  ledger.put("a", sale("2027-01-31", "bread", 12.00))
  expect ledger.sales(january, "bread") == Figures { recorded: 1000, corrections: 200 }
  expect ledger.sales(february, "bread") == Figures { adjustments: 200 }

  ledger.seal(february)
  ledger.put("a", none)
  expect ledger.sales(january, "bread") == Figures { recorded: 1000, corrections: -1000 }
  expect ledger.sales(february, "bread") == Figures { adjustments: 200 }
  expect ledger.sales(march, "bread") == Figures { adjustments: -1200 }
}

test "a new category moves the amount by adjustments" {
  var ledger = closed_january()
  ledger.put("a", sale("2027-01-31", "cake", 10.00))
  expect ledger.sales(january, "bread") == Figures { recorded: 1000, corrections: -1000 }
  expect ledger.sales(january, "cake") == Figures { corrections: 1000 }
  expect ledger.sales(february, "bread") == Figures { adjustments: -1000 }
  expect ledger.sales(february, "cake") == Figures { adjustments: 1000 }
}

test "a new date moves a record out of a closed month, and back in" {
  var ledger = closed_january()
  ledger.put("a", sale("2027-03-01", "bread", 10.00))
  expect ledger.sales(january, "bread") == Figures { recorded: 1000, corrections: -1000 }
  expect ledger.sales(february, "bread") == Figures { adjustments: -1000 }
  expect ledger.sales(march, "bread") == Figures { recorded: 1000 }

  ledger.put("a", sale("2027-01-01", "bread", 10.00))
  expect ledger.sales(january, "bread") == Figures { recorded: 1000 }
  expect ledger.sales(february, "bread") == Figures {}
  expect ledger.sales(march, "bread") == Figures {}
}

test "the months before the first close are closed too" {
  var ledger = closed_january()
  ledger.put("b", sale("2026-12-31", "bread", 3.00))
  expect ledger.sales(YearMonth { year: 2026, month: 12 }, "bread") == Figures { corrections: 300 }
  expect ledger.sales(february, "bread") == Figures { adjustments: 300 }
}
