// Each month's totals, as closed and as corrected, for people to read.
import time { YearMonth }
import unicode
import ./books { Books }
import ./ledger { Cents, Figures }
import ./records { Kind }
import ./summary { Balance, Section, Summary }

pub fn all_months(books: Books) -> Text {
  var months = Set.of(books.seals.map(seal => seal.month))
  if books.barrier is some(barrier) { _ = months.add(barrier.month) }
  for line, figures in books.ledger.figures {
    if figures != Figures {} { _ = months.add(line.month) }
  }

  var sections = months.keys().sorted().map(month => one_month(books, month))
  sections.push(reconciliation(books))
  sections.join("\n")
}

pub fn one_month(books: Books, month: YearMonth) -> Text {
  booked_title = if books.ledger.is_closed(month) { "as closed" } else { "so far" }
  titles: List<Text> = ["", "recorded", "adjustments", booked_title, "corrections", "as corrected"]
  rows = summary_rows(summary.of_month(books.ledger.figures, month))
  "{month}: {status(books, month)}\n" + number_table(titles, rows)
}

fn summary_rows(shown: Summary) -> List<List<Text>> {
  section_rows(shown.sales, :sale)
    + section_rows(shown.expenses, :expense)
    + [row("net", shown.net)]
}

fn section_rows(section: Section, kind: Kind) -> List<List<Text>> {
  section.rows.map(it => row("  {it.category}", it.figures)) + [row(kind.plural, section.subtotal)]
}

fn status(books: Books, month: YearMonth) -> Text {
  if books.ledger.is_closed(month) { return "closed" }
  if books.barrier is some(barrier) and month <= barrier.month {
    return "closing, with a grace period until {barrier.deadline}"
  }

  "open"
}

fn reconciliation(books: Books) -> Text {
  sales = summary.reconcile(books.ledger.figures, books.ledger.records, :sale)
  expenses = summary.reconcile(books.ledger.figures, books.ledger.records, :expense)
  net = Balance {
    with_adjustments: sales.with_adjustments - expenses.with_adjustments,
    corrected_records: sales.corrected_records - expenses.corrected_records,
  }

  rows = [balance_row("sales", sales), balance_row("expenses", expenses), balance_row("net", net)]
  "all months\n" + number_table(["", "with adjustments", "corrected records"], rows)
}

fn balance_row(title: Str, balance: Balance) -> List<Text> {
  [title, money(balance.with_adjustments), money(balance.corrected_records)]
}

fn row(title: Str, figures: Figures) -> List<Text> {
  [
    title,
    money(figures.recorded),
    money(figures.adjustments),
    money(figures.booked()),
    money(figures.corrections),
    money(figures.corrected()),
  ]
}

fn number_table(titles: List<Text>, rows: [List<Text>]) -> Text {
  unicode.format_table([titles] + rows, [:left, :right, :right, :right, :right, :right])
}

pub fn money(cents: Cents) -> Text {
  sign = if cents < 0 { "-" } else { "" }
  "{sign}{cents.abs() / 100}.{Int(cents.abs() % 100).zero_pad(2)}"
}

expect [0, 5, -5, -100, 123_456].map(cents => money(cents))
  == ["0.00", "0.05", "-0.05", "-1.00", "1234.56"]

expect money(-18_446_744_073_709_551_616) == "-184467440737095516.16"
