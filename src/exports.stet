// Reads the till's CSV export. This module is pure.
import csv
import system
import ./fields { BadValue }
import ./records { Name, Rows }

// A reason to refuse an import, or a warning about one of its rows.
pub data Problem { line: Int, reason: Text }

Problem is Shown {
  fn text(self) -> Text { "line {@line}: {@reason}" }
}

// `rows` has only the good rows, and `lines` has the line on which each id first appears.
pub data Export { rows: Rows = Map(), lines: Map<Name, Int> = Map(), problems: List<Problem> = [] }

// How many columns there are, and where the ones that matter are.
data Header { width: Int, id: Int, date: Int, kind: Int, category: Int, amount: Int, memo: Int }

data BadLine { reason: Text }

const byte_order_mark = "\u{feff}"

pub fn parse(file: [u8]) -> Export {
  // A mark can't be seen, so it would split one sale or one category into two that look the same.
  claim every id, row in result.rows {
    not id.contains("\u{feff}") and not row.account.category.contains("\u{feff}")
  }

  var export = Export {}, header: Header? = none, reader = csv.line_reader(',')
  reader.max_row_bytes = system.no_limit
  for line in file.split('\n') {
    {
      if not ends_row(edit reader, line) { continue }
      if header is some(columns) {
        export.add_row(reader.line, reader.row, columns)
      } else {
        header = parse_header(reader.row)
      }
    } catch e {
      reason: Text = match e {
        BadLine(bad) => bad.reason
        BadValue(bad) => bad.message
      }

      export.problems.push(Problem { line: reader.line, reason })
      if header is none { return export }
    }
  }

  if reader.end() is :invalid(kind) {
    export.problems.push(Problem { line: reader.line, reason: "{kind.message()}" })
  } else if header is none {
    export.problems.push(Problem { line: 1, reason: "there's no header" })
  }

  export
}

// Gives the reader a line. Returns false if it's blank, or ends inside quotes.
fn ends_row(edit reader: csv.LineReader, line: [u8]) -> Bool {
  match reader.add_line(line.strip_suffix("\r") else line) {
    :row => line.has('"') or not (reader.row is [cell] and cell.is_blank())
    :need_input => false
    // A mark before an opening quote spoils the cell, and the reader would blame the quote.
    :invalid(_) if reader.line > 1 and line.starts_with("{byte_order_mark}\"") => fail BadLine {
      reason: "the line starts with a byte-order mark",
    }
    :invalid(kind) => fail BadLine { reason: "{kind.message()}" }
  }
}

fn parse_header(cells: [Text]) -> Header {
  Header {
    width: cells.size,
    id: find_column(cells, "id"),
    date: find_column(cells, "date"),
    kind: find_column(cells, "kind"),
    category: find_column(cells, "category"),
    amount: find_column(cells, "amount"),
    memo: find_column(cells, "memo"),
  }
}

fn find_column(cells: [Text], name: Text) -> Int {
  at = cells.find(name) else fail BadLine { reason: "the header doesn't name {name}" }
  if cells[at + 1..].has(name) {
    fail BadLine { reason: "the header names {name} more than once" }
  }

  at
}

fn Export.add_row(edit self, line: Int, cells: [Text], header: Header) {
  if cells.size != header.width {
    fail BadLine { reason: "expected {header.width} cells, but found {cells.size}" }
  }

  id = fields.parse_name(cells[header.id])
  first_line = @lines.get_or_insert(id, line)
  if id.contains(byte_order_mark) or cells[header.category].contains(byte_order_mark) {
    fail BadLine { reason: "an id or a category can't have a byte-order mark" }
  }

  if first_line != line { fail BadLine { reason: "the id {id} is repeated" } }
  @rows[id] = fields.parse_record(
    cells[header.date],
    cells[header.kind],
    cells[header.category],
    cells[header.amount],
    cells[header.memo],
  )
}
