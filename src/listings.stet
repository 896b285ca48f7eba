// Lists records and their history, for people to read.
import time { YearMonth }
import unicode
import ./books { Books, as_closed }
import ./ledger { Cents }
import ./records { Name, Record }
import ./report
import ./trail { Posting }

// Lists the records as corrected, of one month or of all.
pub fn current_records(books: Books, month: YearMonth?) -> Text {
  record_table(books.ledger.records, month)
}

pub fn sealed_records(books: Books, month: YearMonth) -> Text {
  claim before record_table(by_id, shown) {
    shown == month and every id: Name { by_id.get(id) == as_closed(books.entries, month, id) }
  }

  record_table(trail.records_as_closed(books, month), month)
}

// Lists the adjustments that were booked in this month or that correct it, or else all of them.
pub fn adjustments(books: Books, month: YearMonth?) -> Text {
  posting_table(books, posting => {
    posting.is_adjustment()
      and (month is none or month == posting.booked_in() or month == posting.record.month())
  })
}

pub fn history(books: Books, id: Name) -> Text { posting_table(books, posting => posting.id == id) }

fn posting_table(books: Books, is_wanted: fn(Posting) -> Bool) -> Text {
  var rows: List<List<Text>> = [
    ["#", "on", "by", "booked in", "as", "id", "date", "kind", "category", "amount", "memo"],
  ]
  for posting in trail.postings(books) {
    if is_wanted(posting) { rows.push(posting_cells(posting)) }
  }

  unicode.format_table(rows, [
    :right,
    :left,
    :left,
    :left,
    :left,
    :left,
    :left,
    :left,
    :left,
    :right,
  ])
}

fn posting_cells(posting: Posting) -> List<Text> {
  commit = posting.entry.commit
  cells: List<Text> = [
    "{posting.entry.number}",
    "{time.date(commit.at)}",
    commit.author,
    "{posting.booked_in()}",
    posting_title(posting.is_adjustment(), posting.is_reversal),
  ]
  cells + record_cells(posting.id, posting.record, posting.cents())
}

table posting_title(is_adjustment: Bool, is_reversal: Bool) -> Str {
  false | false => "entry"
  false | true  => "reversal"
  true  | false => "adjusting entry"
  true  | true  => "adjusting reversal"
}

fn record_table(by_id: Map<Name, Record>, month: YearMonth?) -> Text {
  var chosen = List<(Name, read Record)>()
  for id, record in by_id {
    if month is none or month == record.month() { chosen.push((id, record)) }
  }

  chosen.sort_by(((id, record)) => (record.date, id[..]))
  var rows: List<List<Text>> = [["id", "date", "kind", "category", "amount", "memo"]]
  for (id, record) in chosen { rows.push(record_cells(id, record, record.amount.units)) }
  unicode.format_table(rows, [:left, :left, :left, :left, :right])
}

fn record_cells(id: Name, record: Record, cents: Cents) -> List<Text> {
  [
    id,
    "{record.date}",
    record.account.kind.name,
    record.account.category,
    report.money(cents),
    record.memo,
  ]
}
