// What a script's statements do, and what a failed one leaves.
import server/scenarios { run_command }
import ./helpers { import_rows, lines_from, printed, saved_files, stopped, transact, with_books }

test "committed records are there for the next run" with scenarios {
  with_books(() => {
    expect transact("edit s2 date=2027-02-01 amount=-4\ndelete e1") == printed("committed #2")
    expect run_command("b records") == printed("""
      id  date        kind  category  amount  memo
      s1  2027-01-05  sale  bread     100.00  market stall
      s2  2027-02-01  sale  cake       -4.00
      """)
    expect run_command("b records 2027-02") == printed("""
      id  date        kind  category  amount  memo
      s2  2027-02-01  sale  cake       -4.00
      """)
  })
}

test "an edit changes the fields that it names, and no others" with scenarios {
  with_books(() => {
    (fields, expected) = each(
      ("date=2027-01-06", "2027-01-06 sale bread 100.00 market stall"),
      ("kind=expense", "2027-01-05 expense bread 100.00 market stall"),
      ("category=tea", "2027-01-05 sale tea 100.00 market stall"),
      ("amount=7", "2027-01-05 sale bread 7.00 market stall"),
      ("memo=y", "2027-01-05 sale bread 100.00 y"),
      ("memo=", "2027-01-05 sale bread 100.00"),
      ("amount=7 kind=expense amount=8", "2027-01-05 expense bread 8.00 market stall"),
    )
    expect transact("edit s1 {fields}") == printed("committed #2")
    expect run_command("b records").stdout.lines()[1].words().list().join(" ") == "s1 {expected}"
  })
}

test "a transaction that doesn't commit leaves nothing" with scenarios {
  with_books(() => {
    before = run_command("b records")
    expect run_command("b run", input: "begin\ndelete s1\nrollback") == printed("rolled back")
    expect run_command("b run", input: "begin\ndelete s1\n")
      == stopped(1, "the script ended without a commit")
    expect transact("delete s1\ndelete s9") == stopped(1, "line 3: there's no record s9")
    expect transact("delete s1\nedit s2 kind=gift")
      == stopped(1, "line 3: expected sale or expense")
    expect transact("add s1 2027-01-01 sale tea 1")
      == stopped(1, "line 2: there's already a record s1")
    expect transact("delete s1\nbegin") == stopped(1, "line 3: a transaction has already begun")
    expect run_command("b run", input: each("delete s1", "commit", "rollback"))
      == stopped(1, "line 1: there's no transaction, so write begin first")
    expect transact("") == printed("nothing to commit")
    expect run_command("b records") == before
  })
}

test "a stray space in an amount is refused, and a quoted number is a memo" with scenarios {
  with_books(() => {
    expect transact(`add e2 2027-01-01 expense rent 1250.00 "4711"`) == printed("committed #2")
    before = saved_files()
    reply = transact("add e3 2027-01-02 expense rent 1 250.00")
    expect reply.exit_code == 1 and reply.stdout == ""
    expect reply.stderr.starts_with("monthend: line 2: ") and reply.stderr.contains("quote it")
    expect saved_files() == before
    expect transact("edit e2 memo=250.00") == printed("committed #3")
    expect import_rows("t1,2027-01-05,sale,bread,1,250.00").exit_code == 0
  })
}

test "a script can edit and delete a record that has a byte-order mark" with scenarios {
  with_books(() => {
    expect transact("add \u{feff}s1 2027-01-05 sale \u{feff}bread 100") == printed("committed #2")
    expect transact("edit \u{feff}s1 amount=5") == printed("committed #3")
    expect transact("delete \u{feff}s1") == printed("committed #4")
    expect lines_from("records").map(line => line[..2]) == ["s1", "s2", "e1"]
  })
}
