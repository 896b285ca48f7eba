// Each month's totals, as closed and as corrected, for people to read.
import time { YearMonth }
import unicode
import ./books { Books }
import ./ledger { Cents, Figures }
import ./records { Account, Kind }

pub fn all_months(books: Books) -> Text {
  var months = Set.of(books.seals.map(seal => seal.month))
  if books.barrier is some(barrier) { _ = months.add(barrier.month) }
  for line, figures in books.ledger.figures {
    if figures != Figures {} { _ = months.add(line.month) }
  }

  var sections = months.keys().sorted().map(month => one_month(books, month))
  sections.push(reconciliation(books))
  sections.join("\n")
}

pub fn one_month(books: Books, month: YearMonth) -> Text {
  booked_title = if books.ledger.is_closed(month) { "as closed" } else { "so far" }
  var rows: List<List<Text>> = [
    ["", "recorded", "adjustments", booked_title, "corrections", "as corrected"],
  ]
  var net = Figures {}
  for kind in Kind.all {
    var total = Figures {}
    for (account, figures) in accounts_of(books, month, kind) {
      rows.push(row("  {account.category}", figures))
      total.add(figures, 1)
    }

    rows.push(row(kind.plural, total))
    net.add(total, kind.sign)
  }

  rows.push(row("net", net))
  "{month}: {status(books, month)}\n" + number_table(rows)
}

fn accounts_of(books: Books, month: YearMonth, kind: Kind) -> List<(Account, Figures)> {
  var accounts = List<(Account, Figures)>()
  for line, figures in books.ledger.figures {
    if line.month == month and line.account.kind == kind and figures != Figures {} {
      accounts.push((line.account, figures))
    }
  }

  accounts.sorted_by(((account, _)) => account.category[..])
}

fn status(books: Books, month: YearMonth) -> Text {
  if books.ledger.is_closed(month) { return "closed" }
  if books.barrier is some(barrier) and month <= barrier.month {
    return "closing, with a grace period until {barrier.deadline}"
  }

  "open"
}

// The two columns are added up separately, one from the months' totals and one from the records.
fn reconciliation(books: Books) -> Text {
  var rows: List<List<Text>> = [["", "with adjustments", "corrected records"]]
  var net_booked: Cents = 0, net_corrected: Cents = 0
  for kind in Kind.all {
    var booked: Cents = 0, corrected: Cents = 0
    for line, figures in books.ledger.figures {
      if line.account.kind == kind { booked += figures.booked() }
    }

    for _, record in books.ledger.records {
      if record.account.kind == kind { corrected += record.amount.units }
    }

    rows.push([kind.plural, money(booked), money(corrected)])
    net_booked += kind.sign * booked
    net_corrected += kind.sign * corrected
  }

  rows.push(["net", money(net_booked), money(net_corrected)])
  "all months\n" + number_table(rows)
}

fn row(title: Str, figures: Figures) -> List<Text> {
  [
    title,
    money(figures.recorded),
    money(figures.adjustments),
    money(figures.booked()),
    money(figures.corrections),
    money(figures.corrected()),
  ]
}

fn number_table(rows: [List<Text>]) -> Text {
  unicode.format_table(rows, [:left, :right, :right, :right, :right, :right])
}

pub fn money(cents: Cents) -> Text {
  sign = if cents < 0 { "-" } else { "" }
  "{sign}{cents.abs() / 100}.{Int(cents.abs() % 100).zero_pad(2)}"
}

expect [0, 5, -5, -100, 123_456].map(cents => money(cents))
  == ["0.00", "0.05", "-0.05", "-1.00", "1234.56"]

expect money(-18_446_744_073_709_551_616) == "-184467440737095516.16"
