// What an import does to the records, what it refuses, and what it says stays deleted.
import server/scenarios { CommandResult, run_command, write_file }
import ./helpers {
  clashed, import_rows, lines_from, printed, saved_files, stopped, transact, warned, with_books,
  with_empty_books,
}

test "overlapping exports are imported without undoing the bookkeeper's work" with scenarios {
  with_empty_books(() => {
    write_file(
      "first.csv",
      """
        \u{feff}date,id,till,kind,category,amount,memo\r
        2026-11-05,s1,front,sale,bread,100,"stall, north"\r
        2026-11-06,s2,front,sale,bread,40.00,\r
        \r
        2026-11-30,e1,back,expense,rent,60.00,\r\n
        """,
    )
    expect run_command("b import first.csv --as importer")
      == printed("3 added, 0 updated, 0 unchanged\ncommitted #1")
    expect transact("edit s1 category=cake\ndelete s2\nedit e1 amount=65.00")
      == printed("committed #2")
    expect run_command("b close 2026-11") == printed("2026-11 is closed")

    second = """
      s1,2026-11-05,sale,bread,105.00,"stall, north"
      s2,2026-11-06,sale,bread,40,
      e1,2026-11-30,expense,rent,70.00,November
      s3,2026-12-01,sale,bread,20.00,
      """
    notice = "line 3: record s2 stays deleted"
    expect import_rows(second)
      == clashed("line 4: record e1 has amount 65.00 in the books, but 70.00 in the file\n{notice}")
    expect import_rows(second, "--prefer books") == warned(
      "1 added, 2 updated, 1 unchanged\ncommitted #3, with adjustments in 2026-12",
      notice,
    )
    expect import_rows(second, each("", "--prefer books", "--prefer file"))
      == warned("0 added, 0 updated, 4 unchanged\nnothing to commit", notice)
    expect run_command("b records") == printed("""
      id  date        kind     category  amount  memo
      s1  2026-11-05  sale     cake      105.00  stall, north
      e1  2026-11-30  expense  rent       65.00  November
      s3  2026-12-01  sale     bread      20.00
      """)
    expect lines_from("history s2")[0].contains(" importer 2026-11 entry s2 ")
  })
}

test "once the till has agreed with a correction, its next revision applies" with scenarios {
  with_books(() => {
    expect import_rows("e1,2027-01-31,expense,rent,60,").exit_code == 0
    expect transact("edit e1 amount=65") == printed("committed #3")
    expect import_rows("e1,2027-01-31,expense,rent,70,").exit_code == 1
    expect import_rows("e1,2027-01-31,expense,rent,65,")
      == printed("0 added, 0 updated, 1 unchanged\ncommitted #4")
    expect import_rows("e1,2027-01-31,expense,rent,70,")
      == printed("0 added, 1 updated, 0 unchanged\ncommitted #5")
    expect lines_from("records").has("e1 2027-01-31 expense rent 70.00")
  })
}

test "a refused import lists every reason, and saves nothing" with scenarios {
  with_books(() => {
    expect transact("delete s2") == printed("committed #2")
    before = saved_files()
    rows = """
      i1,2027-01-10,sale,web,1,
      i2,2027-01-10,gift,web,1,
      s2,2027-01-20,sale,cake,40,
      s1,2027-01-05,sale,bread,99,
      i3
      """
    option = each("", "--dry-run")
    bad_rows = "line 3: expected sale or expense\nline 6: expected 6 cells, but found 1"
    expect import_rows(rows, "{option} --prefer {each("books", "file")}")
      == CommandResult { exit_code: 1, stderr: "{bad_rows}\nmonthend: nothing was imported\n" }
    expect import_rows(rows, option) == clashed("""
      {bad_rows}
      line 4: record s2 was deleted
      line 5: record s1 has amount 100.00 in the books, but 99.00 in the file
      line 5: record s1 has memo "market stall" in the books, but "" in the file
      """)
    expect saved_files() == before
  })
}

test "a byte-order mark in joined exports doesn't count a sale twice" with scenarios {
  with_books(() => {
    (titles, t1) = ("\u{feff}id,date,kind,category,amount,memo\n", "t1,2027-01-05,sale,tea,100,\n")
    write_file("joined.csv", "{titles}{t1}\u{feff}{t1}")
    before = saved_files()
    reply = run_command("b import joined.csv {each("", "--dry-run", "--prefer file")}")
    expect reply.exit_code == 1 and reply.stdout == "" and saved_files() == before
    expect reply.stderr.starts_with("line 3: ") and reply.stderr.contains("byte-order mark")

    write_file("one.csv", "{titles}{t1}")
    expect run_command("b import one.csv")
      == printed("1 added, 0 updated, 0 unchanged\ncommitted #2")
  })
}

test "mistaken imports, and an empty one" with scenarios {
  with_books(() => {
    expect run_command("b import x") == stopped(2, "\"x\": no such file or folder")
    expect run_command("b import {each("", "b")}").exit_code == 2
    expect import_rows("", "--prefer till").exit_code == 2
    expect run_command("typo import till.csv").exit_code == 2
    expect import_rows("") == printed("0 added, 0 updated, 0 unchanged\nnothing to commit")
    expect import_rows("", "--dry-run") == printed("0 added, 0 updated, 0 unchanged\nnothing saved")
  })
}

test "an import says which sales stay deleted, and undoing the undo brings them back"
    with scenarios {
  with_empty_books(() => {
    t1 = "t1,2026-11-05,sale,bread,100,"
    (wrong, right) = ("{t1}\nt2,2026-11-06,sale,bread,999,", "{t1}\nt2,2026-11-06,sale,bread,40,")
    expect import_rows(wrong) == printed("2 added, 0 updated, 0 unchanged\ncommitted #1")
    expect run_command("b undo 1") == printed("committed #2")

    notice = "line 2: record t1 stays deleted"
    expect import_rows(right, "--prefer file --dry-run")
      == warned("1 added, 0 updated, 1 unchanged\nnothing saved", notice)
    expect import_rows(right) == clashed("line 3: record t2 was deleted\n{notice}")
    if each(true, false) {
      expect import_rows(right, "--prefer file")
        == warned("1 added, 0 updated, 1 unchanged\ncommitted #3", notice)
    } else {
      expect run_command("b undo 2") == printed("committed #3")
      expect import_rows(right) == printed("0 added, 1 updated, 1 unchanged\ncommitted #4")
    }
  })
}
