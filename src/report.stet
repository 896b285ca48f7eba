// Each month's totals, as closed and as corrected, for people to read.
import time { YearMonth }
import unicode
import ./books { Books }
import ./ledger { Cents, Figures }
import ./records { Amount, Kind }
import ./summary { Balance, Section, Summary }

pub fn all_months(books: Books) -> Text {
  var sections = months_to_show(books).sorted().map(month => one_month(books, month))
  sections.push(reconciliation(books))
  sections.join("\n")
}

fn months_to_show(books: Books) -> List<YearMonth> {
  claim every line, figures in books.ledger.figures {
    figures == Figures {} or result.has(line.month)
  }

  var months = Set.of(books.seals.map(seal => seal.month))
  if books.barrier is some(barrier) { _ = months.add(barrier.month) }
  for line, figures in books.ledger.figures {
    if figures != Figures {} { _ = months.add(line.month) }
  }

  months.keys()
}

// An amount is written in full, with two decimal places.
spec fn written(cents: Int) -> [u8] {
  size = if cents < 0 { -cents } else { cents }
  (if cents < 0 { "-".bytes } else { "".bytes })
    + decimal(size / 100)
    + ".".bytes
    + zero_padded(size % 100, 2)
}

spec fn shows(cells: [Text], figures: Figures) -> Bool {
  cells.size == 6
    and cells[1].bytes == written(figures.recorded)
    and cells[2].bytes == written(figures.adjustments)
    and cells[3].bytes == written(figures.recorded + figures.adjustments)
    and cells[4].bytes == written(figures.corrections)
    and cells[5].bytes == written(figures.recorded + figures.corrections)
}

spec fn shows_section(rows: [List<Text>], section: Section, title: Str) -> Bool {
  count = section.rows.size
  rows.size == count + 1
    and (every at in 0..count {
      shows(rows[at], section.rows[at].figures)
        and rows[at][0].bytes == "  ".bytes + section.rows[at].category.bytes
    })
    and shows(rows[count], section.subtotal)
    and rows[count][0] == title
}

spec fn shows_summary(rows: [List<Text>], shown: Summary) -> Bool {
  (middle, last) = (shown.sales.rows.size + 1, rows.size - 1)
  middle <= last
    and shows_section(rows[..middle], shown.sales, "sales")
    and shows_section(rows[middle..last], shown.expenses, "expenses")
    and shows(rows[last], shown.net)
    and rows[last][0] == "net"
}

// Both sides of a reconciliation's row show this amount.
spec fn shows_twice(cells: [Text], title: Str, cents: Int) -> Bool {
  cells.size == 3
    and cells[0] == title
    and cells[1].bytes == written(cents)
    and cells[2].bytes == written(cents)
}

pub fn one_month(books: Books, month: YearMonth) -> Text {
  claim before number_table(_, rows) {
    any summary.of_month(_, _) returned shown {
      summary.is_summary(shown, books.ledger.figures, month) and shows_summary(rows, shown)
    }
  }

  booked_title = if books.ledger.is_closed(month) { "as closed" } else { "so far" }
  titles: List<Text> = ["", "recorded", "adjustments", booked_title, "corrections", "as corrected"]
  rows = summary_rows(summary.of_month(books.ledger.figures, month))
  "{month}: {status(books, month)}\n" + number_table(titles, rows)
}

fn summary_rows(shown: Summary) -> List<List<Text>> {
  claim shows_summary(result, shown)

  section_rows(shown.sales, :sale)
    + section_rows(shown.expenses, :expense)
    + [row("net", shown.net)]
}

fn section_rows(section: Section, kind: Kind) -> List<List<Text>> {
  claim shows_section(result, section, kind.plural)

  section.rows.map(it => row("  {it.category}", it.figures)) + [row(kind.plural, section.subtotal)]
}

fn status(books: Books, month: YearMonth) -> Text {
  if books.ledger.is_closed(month) { return "closed" }
  if books.barrier is some(barrier) and month <= barrier.month {
    return "closing, with a grace period until {barrier.deadline}"
  }

  "open"
}

fn reconciliation(books: Books) -> Text {
  spec sold = ledger.total_of_kind(books.ledger.records, :sale)
  spec spent = ledger.total_of_kind(books.ledger.records, :expense)
  claim before number_table(_, rows) {
    rows.size == 3
      and shows_twice(rows[0], "sales", sold)
      and shows_twice(rows[1], "expenses", spent)
      and shows_twice(rows[2], "net", sold - spent)
  }

  sales = summary.reconcile(books.ledger.figures, books.ledger.records, :sale)
  expenses = summary.reconcile(books.ledger.figures, books.ledger.records, :expense)
  net = Balance {
    with_adjustments: sales.with_adjustments - expenses.with_adjustments,
    corrected_records: sales.corrected_records - expenses.corrected_records,
  }

  rows = [balance_row("sales", sales), balance_row("expenses", expenses), balance_row("net", net)]
  "all months\n" + number_table(["", "with adjustments", "corrected records"], rows)
}

fn balance_row(title: Str, balance: Balance) -> List<Text> {
  [title, money(balance.with_adjustments), money(balance.corrected_records)]
}

fn row(title: Str, figures: Figures) -> List<Text> {
  claim shows(result, figures) and result[0] == title

  [
    title,
    money(figures.recorded),
    money(figures.adjustments),
    money(figures.booked()),
    money(figures.corrections),
    money(figures.corrected()),
  ]
}

fn number_table(titles: List<Text>, rows: [List<Text>]) -> Text {
  unicode.format_table([titles] + rows, [:left, :right, :right, :right, :right, :right])
}

pub fn money(cents: Cents) -> Text {
  claim result.bytes == written(cents)

  sign = if cents < 0 { "-" } else { "" }
  "{sign}{cents.abs() / 100}.{Int(cents.abs() % 100).zero_pad(2)}"
}

expect [0, 5, -5, -100, 123_456].map(cents => money(cents))
  == ["0.00", "0.05", "-0.05", "-1.00", "1234.56"]

expect money(-18_446_744_073_709_551_616) == "-184467440737095516.16"

test "an amount reads back from a report as it was" (amount: Amount) {
  expect Amount.read(money(amount.units)) == amount
}
