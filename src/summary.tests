import ./records { Account }
import ./samples { february, january, sale }

fn line(month: YearMonth, kind: Kind, category: Name) -> Line {
  Line { month, account: Account { kind, category } }
}

test "a month has its own rows, in order and without its zeros" {
  by_line = Map.of_pairs([
    (line(january, :sale, "tea"), Figures { recorded: 5, adjustments: -5 }),
    (line(january, :expense, "tea"), Figures { corrections: 7 }),
    (line(january, :sale, "cake"), Figures {}),
    (line(february, :sale, "tea"), Figures { recorded: 900 }),
    (line(january, :sale, "bread"), Figures { recorded: 30 }),
  ])
  shown = of_month(by_line, january)
  expect shown.sales.rows.map(row => row.category) == ["bread", "tea"]
  expect shown.expenses.rows == [Row { category: "tea", figures: Figures { corrections: 7 } }]
  expect shown.net == Figures { recorded: 35, adjustments: -5, corrections: -7 }
}

test "a reconciliation would show an adjustment that was never booked" {
  by_line =
    Map.of_pairs([(line(january, :sale, "tea"), Figures { recorded: 100, corrections: 50 })])
  corrected: Map<Name, Record> = Map.of_pairs([("a", sale("2027-01-05", "tea", 1.50))])
  expect reconcile(by_line, corrected, :sale)
    == Balance { with_adjustments: 100, corrected_records: 150 }
}
