// The numbers in a report, before they're put into words. These functions take plain maps and not a
// Ledger, whose claims would make a sum of the wrong column look right.
import time { YearMonth }
import ./ledger { Cents, Column, Figures, Line, cell }
import ./records { Kind, Name, Record }

pub data Row { category: Name, figures: Figures }

// A month's sales, or its expenses.
pub data Section { rows: List<Row>, subtotal: Figures }

pub data Summary { sales: Section, expenses: Section, net: Figures }

// A section has a row for each category whose figures aren't all zero, and no other. Its subtotal
// is the ledger's, and is what its rows add up to.
pub spec fn is_section(
  section: Section,
  figures: Map<Line, Figures>,
  month: YearMonth,
  kind: Kind,
) -> Bool {
  is_permutation(section.rows, expected_rows(figures, month, kind)) and every column: Column {
    cell(section.subtotal, column) == ledger.subtotal(figures, month, kind, column)
      and cell(section.subtotal, column) == column_sum(section.rows, column)
  }
}

pub spec fn expected_rows(figures: Map<Line, Figures>, month: YearMonth, kind: Kind) -> [Row] {
  figures.entry_list()
    .filter(
      entry => entry.key.month == month
        and entry.key.account.kind == kind
        and entry.value != Figures {}
    )
    .map(entry => Row { category: entry.key.account.category, figures: entry.value })
}

pub spec fn column_sum(rows: [Row], column: Column) -> Int {
  rows.sum(row => cell(row.figures, column))
}

pub spec fn is_summary(summary: Summary, figures: Map<Line, Figures>, month: YearMonth) -> Bool {
  is_section(summary.sales, figures, month, :sale)
    and is_section(summary.expenses, figures, month, :expense)
    and every column: Column {
      cell(summary.net, column)
        == cell(summary.sales.subtotal, column) - cell(summary.expenses.subtotal, column)
    }
}

pub fn of_month(figures: Map<Line, Figures>, month: YearMonth) -> Summary {
  claim is_summary(result, figures, month)

  (sales, expenses) = (section(figures, month, :sale), section(figures, month, :expense))
  var net = Figures {}
  net.add(sales.subtotal, Kind.sale.sign)
  net.add(expenses.subtotal, Kind.expense.sign)
  Summary { sales, expenses, net }
}

fn section(by_line: Map<Line, Figures>, month: YearMonth, kind: Kind) -> Section {
  claim is_section(result, by_line, month, kind)

  rows = rows_of(by_line, month, kind).sorted_by(row => row.category[..])
  Section { subtotal: total(rows), rows }
}

fn rows_of(by_line: Map<Line, Figures>, month: YearMonth, kind: Kind) -> List<Row> {
  claim result == expected_rows(by_line, month, kind)
  claim column_sum(result, :recorded) == ledger.subtotal(by_line, month, kind, :recorded)
  claim column_sum(result, :adjustments) == ledger.subtotal(by_line, month, kind, :adjustments)
  claim column_sum(result, :corrections) == ledger.subtotal(by_line, month, kind, :corrections)

  var rows = List<Row>()
  for line, figures in by_line {
    if line.month == month and line.account.kind == kind and figures != Figures {} {
      rows.push(Row { category: line.account.category, figures })
    }
  }

  rows
}

fn total(rows: [Row]) -> Figures {
  claim every column: Column { cell(result, column) == column_sum(rows, column) }

  var sum = Figures {}
  for row in rows { sum.add(row.figures, 1) }

  sum
}

// The two sides are added up separately, one from the months' totals and one from the records.
pub data Balance { with_adjustments: Cents, corrected_records: Cents }

pub fn reconcile(by_line: Map<Line, Figures>, records: Map<Name, Record>, kind: Kind) -> Balance {
  claim result.with_adjustments == ledger.booked_total_of_kind(by_line, kind)
  claim result.corrected_records == ledger.total_of_kind(records, kind)

  var with_adjustments: Cents = 0, corrected_records: Cents = 0
  for line, figures in by_line {
    if line.account.kind == kind { with_adjustments += figures.booked() }
  }

  for _, record in records {
    if record.account.kind == kind { corrected_records += record.amount.units }
  }

  Balance { with_adjustments, corrected_records }
}
