// What an undo takes back, and when it's refused.
import time
import server/scenarios { run_command }
import ./helpers {
  clashed, import_rows, lines_from, overtaken, printed, revised_counts, saved_files, stopped,
  transact, warned, with_books, with_empty_books, with_first_export,
}

test "a wrong script and a wrong import are taken back" with scenarios {
  with_empty_books(() => {
    scripts = """
      begin
      add s1 2026-11-05 sale bread 100.00 "market stall"
      add s2 2026-11-06 sale bread 40.00
      add e1 2026-11-30 expense rent 60.00
      commit
      begin
      edit s1 amount=1000.00 category=cake memo=oops
      delete s2
      add s3 2026-12-01 sale bread 5.00
      commit
      """
    expect run_command("b run --as bookkeeper", input: scripts)
      == printed("committed #1\ncommitted #2")
    rows = "t1,2026-12-02,sale,cake,12.50,\nt2,2026-12-03,sale,cake,7.00,"
    expect import_rows(rows) == printed("2 added, 0 updated, 0 unchanged\ncommitted #3")
    expect run_command("b close 2026-11") == printed("2026-11 is closed")

    expect run_command("b undo 2 --as owner")
      == printed("committed #4, with adjustments in 2026-12")
    expect run_command("b undo 3") == printed("committed #5")
    expect import_rows(rows) == warned(
      "0 added, 0 updated, 2 unchanged\nnothing to commit",
      "line 2: record t1 stays deleted\nline 3: record t2 stays deleted",
    )
    expect run_command("b records") == printed("""
      id  date        kind     category  amount  memo
      s1  2026-11-05  sale     bread     100.00  market stall
      s2  2026-11-06  sale     bread      40.00
      e1  2026-11-30  expense  rent       60.00
      """)
    on = time.date(Clock.now())
    expect lines_from("history s2") == [
      "1 {on} bookkeeper 2026-11 entry s2 2026-11-06 sale bread 40.00",
      "2 {on} bookkeeper 2026-11 reversal s2 2026-11-06 sale bread -40.00",
      "4 {on} owner 2026-12 adjusting entry s2 2026-11-06 sale bread 40.00",
    ]
  })
}

test "to later imports, an undo is an edit by hand, which can be undone too" with scenarios {
  with_first_export(() => {
    expect run_command("b import revised.csv") == printed("{revised_counts}\ncommitted #3")
    imported = run_command("b records")
    expect run_command("b undo 3") == printed("committed #4")
    expect run_command("b import revised.csv {each("", "--prefer file")}") == warned(
      "0 added, 0 updated, 3 unchanged\nnothing to commit",
      "line 4: record i3 stays deleted",
    )
    expect import_rows("i1,2027-01-10,sale,web,6,\ni3,2027-02-11,sale,web,4,") == clashed("""
      line 2: record i1 has amount 1.00 in the books, but 6.00 in the file
      line 3: record i3 was deleted
      """)
    expect run_command("b undo 4") == printed("committed #5")
    expect run_command("b records") == imported
  })
}

test "an undo whose records are as they were has nothing to commit" with scenarios {
  with_books(() => {
    expect transact("delete s1") == printed("committed #2")
    expect run_command("b undo 2") == printed("committed #3")
    expect import_rows("s2,2027-01-20,sale,cake,40,").stdout.ends_with("committed #4\n")
    before = saved_files()
    expect run_command("b undo {each(2, 4)}") == printed("nothing to commit")
    expect saved_files() == before
  })
}

test "an undo that would lose later work is refused whole, until that's undone" with scenarios {
  with_first_export(() => {
    expect run_command("b run --as ann", input: "begin\nedit i1 memo=checked\ncommit")
      == printed("committed #3")
    expect import_rows("i2,2027-02-10,sale,web,9,", "--as till").exit_code == 0
    before = saved_files()
    expect run_command("b undo 2 --as {each("owner", "ann")}") == overtaken("""
      record i2 was last changed in #4, by till
      record i1 was last changed in #3, by ann
      """)
    expect saved_files() == before

    expect run_command("b undo 4") == printed("committed #5")
    expect run_command("b undo 2") == overtaken("record i1 was last changed in #3, by ann")
    expect run_command("b undo 3") == printed("committed #6")
    expect run_command("b undo 2") == printed("committed #7")
    expect lines_from("records").map(line => line[..2]) == ["s1", "s2", "e1"]
  })
}

test "mistaken undos" with scenarios {
  with_books(() => {
    before = saved_files()
    for number in ["0", "2", "-1", "9223372036854775807", "99999999999999999999999"] {
      expect run_command("b undo {number}") == stopped(1, "there's no transaction #{number}")
    }

    for operands in ["", "''", "one", "'#1'", "1.0", "1e0", "1 1", "99999999999999999999999x"] {
      reply = run_command("b undo {operands}")
      expect reply.exit_code == 2 and reply.stdout == "" and reply.stderr != ""
    }

    expect run_command("typo undo 1")
      == stopped(2, "there are no books in that folder (init starts them)")
    expect saved_files() == before
  })
}
