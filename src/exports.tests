import ./records { Account, Record }
import ./samples { sale }

const titles = "id,date,kind,category,amount,memo\n"

fn problems(file: [u8]) -> List<Text> { parse(file).problems.map(problem => "{problem}") }

test "columns come in any order, and others are ignored" {
  lines: List<Text> = [
    each("", " "),
    `"memo",till,amount,category,kind,date,id,till`,
    `"a ""big"", one","two`,
    "",
    `lines",100,bread,sale,2027-01-05,a,`,
    " \t",
    ",,-1e1,cake,sale,2027-01-06,b,",
  ]
  ending = each("\n", "\r\n")
  export = parse("{each("", "\u{feff}")}{lines.join(ending)}{ending.repeat(each(0..3))}")
  expect export.problems == []
  expect export.lines == Map.of_pairs([("a", 3), ("b", 7)])
  expect export.rows == Map.of_pairs([
    ("a", Record { ..sale("2027-01-05", "bread", 100.00), memo: `a "big", one` }),
    ("b", sale("2027-01-06", "cake", -10.00)),
  ])
}

expect parse(titles) == Export {}
expect problems(each("", "\u{feff}", "\n\n")) == ["line 1: there's no header"]

expect problems("\nid,date,kind,category,amount,Memo\nx")
  == ["line 2: the header doesn't name memo"]

expect problems("date,{titles}x") == ["line 1: the header names date more than once"]
expect problems("\"{titles}x") == ["line 1: a quote isn't closed"]

test "every bad row is listed, by the line that it starts on" {
  rows = """
    a,2027-02-29,sale,tea,1,
    b,2027-01-05,gift,tea,1,

    c,2027-01-05,sale,,1,
    d,2027-01-05,sale,tea,1.005,
    e,2027-01-05,sale,tea,1,"two
    lines"
    ,,,,,
    ""
    f,2027-01-05,sale,tea,1,,
    g,2027-01-05,sale,tea,1,
    g,2027-01-05,sale,tea,1,
    a,2027-01-05,sale,tea,1,
    h,2027-01-05,sale,tea,1,a\rb
    i,2027-01-05,sale,tea,1,"a"b
    j,2027-01-05,sale,tea,1,caf
    """
  expect problems(concat([titles, rows, [0xe9], "\nk,\"open\nl\n"])) == [
    "line 2: expected a date such as 2027-01-31",
    "line 3: expected sale or expense",
    "line 5: an id or a category can't be empty, or have control characters",
    "line 6: expected an amount in whole cents, such as 12.50",
    "line 7: a memo can't have control characters",
    "line 9: an id or a category can't be empty, or have control characters",
    "line 10: expected 6 cells, but found 1",
    "line 11: expected 6 cells, but found 7",
    "line 13: the id g is repeated",
    "line 14: the id a is repeated",
    "line 15: a CR isn't followed by an LF",
    "line 16: there's text after a cell's closing quote",
    "line 17: the data isn't valid UTF-8",
    "line 18: a quote isn't closed",
  ]
}

test "a row with a byte-order mark in its id or category says so, but its memo may have one" {
  rows = """
    a,2027-01-05,sale,tea,1,\u{feff}
    \u{feff}{titles}b\u{feff}b,2027-01-05,sale,tea,1,
    a,2027-01-05,sale,\u{feff}tea,1,
    \u{feff}"c",2027-01-05,sale,tea,1,
    """
  expect problems("\u{feff}{titles}{rows}") == [
    "line 3: an id or a category can't have a byte-order mark",
    "line 4: an id or a category can't have a byte-order mark",
    "line 5: an id or a category can't have a byte-order mark",
    "line 6: the line starts with a byte-order mark",
  ]
}

fn ids_and_categories(export: Export) -> List<Text> {
  export.rows.map((id, row) => "{id} {row.account.category}")
}

test "a byte-order mark anywhere in a file is refused, or changes no id or category" {
  file = each(
    "{titles}t1,2027-01-05,sale,tea,1,\nt2,2027-01-06,sale,tea,2,paid\n",
    "category,memo,id,date,kind,amount,till\r\n\"tea\",,\"t1\",2027-01-05,sale,1,a\r\n",
  )
  for at in 0..=file.size {
    export = parse("{file[..at]}\u{feff}{file[at..]}")
    expect not export.problems.is_empty()
      or ids_and_categories(export) == ids_and_categories(parse(file))
  }
}

test "a row may be of any length" {
  expect problems("{titles}a,2027-01-05,sale,tea,1,{"x".repeat(2_000_000)}") == []
}

test "any rows that are written out are read as they were, unless they have a mark" (rows: Rows) {
  var out = csv.Writer.for_programs(',')
  for id, record in rows {
    Record { date, account: Account { kind, category }, amount, memo } = record
    out.write_row([id, "{date}", kind.name, category, "{amount}", memo])
  }

  export = parse(titles + out.take_text())
  var unmarked = copy rows
  unmarked.retain((id, row) => not "{id}{row.account.category}".contains("\u{feff}"))
  expect export.rows == unmarked and export.problems.size == rows.size - unmarked.size
}

test "any file is read or refused" (rest: List<u8>) {
  file = concat([each("", titles), rest])
  expect parse(file).problems.all(problem => 1 <= problem.line <= file.split('\n').count())
}
