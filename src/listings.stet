// Lists records, for people to read.
import time { YearMonth }
import unicode
import ./books { Books }
import ./records { Name, Record }

// Lists the records as corrected, of one month or of all.
pub fn current_records(books: Books, month: YearMonth?) -> Text {
  record_table(books.ledger.records, month)
}

fn record_table(by_id: Map<Name, Record>, month: YearMonth?) -> Text {
  var chosen = List<(Name, read Record)>()
  for id, record in by_id {
    if month is none or month == record.month() { chosen.push((id, record)) }
  }

  chosen.sort_by(((id, record)) => (record.date, id[..]))
  var rows: List<List<Text>> = [["id", "date", "kind", "category", "amount", "memo"]]
  for (id, record) in chosen { rows.push([Text(id)] + record_cells(record)) }
  unicode.format_table(rows, [:left, :left, :left, :left, :right])
}

fn record_cells(record: Record) -> List<Text> {
  [
    "{record.date}",
    record.account.kind.name,
    record.account.category,
    "{record.amount}",
    record.memo,
  ]
}
