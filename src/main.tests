// These tests run the real main on a simulated machine, as do those in scenes/, which has a file
// for each subject. The ones here are about the program as a whole.
import server/scenarios { CommandResult, main_host, run_command, write_file }
import ./scenes/helpers { import_rows, overtaken, printed, stopped, with_books, with_empty_books }

// Runs a scene on a simulated machine that has the program, and no books yet.
pub fn with_no_books(scene: fn()) { scenarios.run(main, autostart: false, scene) }

test "mistaken commands, and damaged books" with scenarios {
  with_books(() => {
    expect run_command("b init") == stopped(2, "that folder already has books")
    expect run_command("typo run")
      == stopped(2, "there are no books in that folder (init starts them)")
    expect run_command("b run x") == stopped(2, "\"x\": no such file or folder")
    expect run_command("b run {each("b", "b/head/x")}").exit_code == 2
    expect run_command("b records 2027-13").exit_code == 2
    write_file("b/journal", "")
    expect run_command("b records") == stopped(3, "the books are damaged: the journal is cut short")
  })
}

test "a close of a mistyped folder doesn't make it" with scenarios {
  with_books(() => {
    expect run_command("typo close 2027-01")
      == stopped(2, "there are no books in that folder (init starts them)")
    expect not main_host().run_function(() => io.exists("typo"))
  })
}

test "a month is closed after an unfinished script, and then corrected by an import"
    with scenarios {
  with_empty_books(() => {
    day = """
      # The last transaction is never finished.
      begin
      add s1 2026-11-05 sale bread 100.00 "market stall"
      add s2 2026-11-06 sale cake -4.50
      add e1 2026-11-30 expense rent 60.00
      add s3 2026-12-01 sale bread 20.00
      commit
      begin
      delete s1
      rollback
      begin
      commit
      begin
      delete s2
      """
    write_file("day.txt", day)
    expect run_command("b run day.txt --as bookkeeper") == CommandResult {
      ..stopped(1, "the script ended without a commit"),
      stdout: "committed #1\nrolled back\nnothing to commit\n",
    }

    expect run_command("b close 2026-12")
      == stopped(1, "2026-11 is still open, so close that first")
    expect run_command("b close 2026-11 --grace 0s") == printed("2026-11 is closed")

    rows = """
      s1,2026-11-05,sale,cake,110,market stall
      s2,2026-11-06,sale,cake,-4.5,
      e1,2026-12-01,expense,rent,60,
      """
    expect import_rows(rows, "--as till --prefer file")
      == printed("0 added, 2 updated, 1 unchanged\ncommitted #2, with adjustments in 2026-12")
    expect run_command("b undo 1") == overtaken("""
      record s1 was last changed in #2, by till
      record e1 was last changed in #2, by till
      """)
    expect run_command("b snapshot 2026-11") == printed("""
      id  date        kind     category  amount  memo
      s1  2026-11-05  sale     bread     100.00  market stall
      s2  2026-11-06  sale     cake       -4.50
      e1  2026-11-30  expense  rent       60.00
      """)
    expect run_command("b report") == printed("""
      2026-11: closed
                recorded  adjustments  as closed  corrections  as corrected
        bread     100.00         0.00     100.00      -100.00          0.00
        cake       -4.50         0.00      -4.50       110.00        105.50
      sales        95.50         0.00      95.50        10.00        105.50
        rent       60.00         0.00      60.00       -60.00          0.00
      expenses     60.00         0.00      60.00       -60.00          0.00
      net          35.50         0.00      35.50        70.00        105.50

      2026-12: open
                recorded  adjustments  so far  corrections  as corrected
        bread      20.00      -100.00  -80.00         0.00         20.00
        cake        0.00       110.00  110.00         0.00          0.00
      sales        20.00        10.00   30.00         0.00         20.00
        rent       60.00       -60.00    0.00         0.00         60.00
      expenses     60.00       -60.00    0.00         0.00         60.00
      net         -40.00        70.00   30.00         0.00        -40.00

      all months
                with adjustments  corrected records
      sales               125.50             125.50
      expenses             60.00              60.00
      net                  65.50              65.50
      """)
  })
}
