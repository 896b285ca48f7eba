// What the reports and listings show of a closed month and its adjustments.
import time
import server/scenarios { run_command }
import ./helpers {
  adjusted, close_and_correct, closed, printed, start_close, start_writer, stopped, transact,
  with_books,
}

test "a report shows each month as closed and as corrected" with scenarios {
  with_books(() => {
    close_and_correct()
    expect run_command("b report") == printed("""
      2027-01: closed
                recorded  adjustments  as closed  corrections  as corrected
        bread     100.00         0.00     100.00        50.00        150.00
        cake       40.00         0.00      40.00       -40.00          0.00
      sales       140.00         0.00     140.00        10.00        150.00
        rent       60.00         0.00      60.00       -60.00          0.00
      expenses     60.00         0.00      60.00       -60.00          0.00
      net          80.00         0.00      80.00        70.00        150.00

      2027-02: open
                recorded  adjustments  so far  corrections  as corrected
        bread       0.00        50.00   50.00         0.00          0.00
        cake        0.00       -40.00  -40.00         0.00          0.00
      sales         0.00        10.00   10.00         0.00          0.00
        rent       60.00       -60.00    0.00         0.00         60.00
      expenses     60.00       -60.00    0.00         0.00         60.00
      net         -60.00        70.00   10.00         0.00        -60.00

      all months
                with adjustments  corrected records
      sales               150.00             150.00
      expenses             60.00              60.00
      net                  90.00              90.00
      """)
  })
}

test "a report shows that a close was interrupted" with scenarios {
  with_books(() => {
    _ = start_writer("edit s1 amount=110")
    start_close("40s").signal(:kill)
    expect run_command("b report 2027-01").stdout
      .starts_with("2027-01: closing, with a grace period until ")
    expect run_command("b report 2027-02").stdout.starts_with("2027-02: open\n")
  })
}

test "a closed month's snapshot has its records as they were" with scenarios {
  with_books(() => {
    expect transact("edit s1 amount=105\nedit s2 memo=birthday") == printed("committed #2")
    expect run_command("b snapshot 2027-01") == stopped(1, "2027-01 isn't closed")
    at_close = run_command("b records 2027-01")
    expect run_command("b close 2027-01").stdout == closed
    expect transact("delete s1\nedit s2 memo=\nadd s3 2027-01-09 sale tea 1") == adjusted(3)
    expect run_command("b snapshot 2027-01") == at_close
  })
}

test "an adjustment is linked to its record, its month and its transaction" with scenarios {
  with_books(() => {
    close_and_correct()
    expect transact("edit s1 amount=110") == printed("committed #3")
    on = time.date(Clock.now())
    expect run_command("b adjustments {each("", "2027-01", "2027-02")}") == printed("""
      #  on          by          booked in  as                  id  date        kind     category   amount  memo
      2  {on}  bookkeeper  2027-02    adjusting reversal  s1  2027-01-05  sale     bread     -100.00  market stall
      2  {on}  bookkeeper  2027-02    adjusting entry     s1  2027-01-05  sale     bread      110.00  market stall
      2  {on}  bookkeeper  2027-02    adjusting reversal  s2  2027-01-20  sale     cake       -40.00
      2  {on}  bookkeeper  2027-02    adjusting entry     s2  2027-01-20  sale     bread       40.00
      2  {on}  bookkeeper  2027-02    adjusting reversal  e1  2027-01-31  expense  rent       -60.00
      """)
    expect run_command("b adjustments 2027-03").stdout.lines().size == 1
    expect run_command("b history e1") == printed("""
      #  on          by          booked in  as                  id  date        kind     category  amount  memo
      1  {on}  owner       2027-01    entry               e1  2027-01-31  expense  rent       60.00
      2  {on}  bookkeeper  2027-02    adjusting reversal  e1  2027-01-31  expense  rent      -60.00
      2  {on}  bookkeeper  2027-02    entry               e1  2027-02-01  expense  rent       60.00
      """)
  })
}
