// Which months may be closed, by their order and by the clock.
import server/scenarios { CommandResult, run_command, start_command }
import ./helpers {
  adjusted, close_and_correct, closed, closed_on_stragglers, finish_writer, outcome, printed,
  saved_files, set_clock, start_close, start_of, start_writer, stopped, transact, with_books,
  with_empty_books,
}

test "mistaken closes" with scenarios {
  with_books(() => {
    set_clock(start_of("2072-03"))  // These months have begun, so only their order is wrong.
    expect run_command("b close 2072-01")
      == stopped(1, "2027-01 is still open, so close that first")
    expect run_command("b close 2027-01 --grace={each("-1s", "9000h")}").exit_code == 2
    expect run_command("b close 2027-01") == CommandResult { stdout: closed }
    expect run_command("b close 2072-02")
      == stopped(1, "that month is empty, and the next one to close is 2027-02")
  })
}

test "a mistyped year isn't closed, on new books or once a record has it too" with scenarios {
  with_empty_books(() => {
    expect run_command("b close 2072-01") == stopped(1, "2072-01 hasn't begun")
    expect transact("add s1 2026-11-05 sale bread 100.00\nadd s2 2072-01-05 sale cake 40.00")
      == printed("committed #1")
    expect run_command("b close 2026-11") == printed("2026-11 is closed")
    expect run_command("b close 2072-01 --grace 0s") == stopped(1, "2072-01 hasn't begun")
    expect transact("edit s1 amount=110.00\nedit s2 date=2026-12-05")
      == printed("committed #2, with adjustments in 2026-12")
    expect run_command("b report 2026-12") == printed("""
      2026-12: open
                recorded  adjustments  so far  corrections  as corrected
        bread       0.00        10.00   10.00         0.00          0.00
        cake       40.00         0.00   40.00         0.00         40.00
      sales        40.00        10.00   50.00         0.00         40.00
      expenses      0.00         0.00    0.00         0.00          0.00
      net          40.00        10.00   50.00         0.00         40.00
      """)
    expect run_command("b close 2026-12") == printed("2026-12 is closed")
  })
}

type Year = Int where 1971 <= it <= 9998

type MonthOfYear = Int where 1 <= it <= 12

// Where the clock stands, from the start of the month that's to be closed.
table Lead     | offset: Duration {
  a_year_early | -8760h
  a_day_early  | -24h
  just_early   | -10s
  just_begun   | 1ms
  a_month_on   | 744h
  a_year_on    | 8759h
}

table GraceOption | text: Str {
  unset           | ""
  zero            | "--grace 0s"
  longest         | "--grace 8760h"
}

type Past = new_books | has_a_record | has_a_record_and_a_close

test "a month that's next in order closes if it has begun, and otherwise nothing is saved" (
  year: Year,
  month_of_year: MonthOfYear,
  lead: Lead,
  grace: GraceOption,
  past: Past,
) with scenarios {
  month = "{year}-{month_of_year.zero_pad(2)}"
  with_empty_books(() => {
    if past != :new_books {
      expect transact("add s1 {month}-05 sale tea 1").exit_code == 0
    }

    if past == :has_a_record_and_a_close { expect run_command("b close 1970-01").exit_code == 0 }
    before = saved_files()

    // The simulated machine's file dates end in 2262, so store.tests has the later clocks.
    now = min(start_of(month) + lead.offset, start_of("2262-01"))
    set_clock(now)
    reply = run_command("b close {month} {grace.text}")
    if now < start_of(month) {
      expect reply == stopped(1, "{month} hasn't begun")
      expect saved_files() == before
    } else {
      expect reply == printed("{month} is closed")
    }
  })
}

// January then hasn't begun, so its close is like one of a future month in older books.
fn set_clock_back() { set_clock(start_of(each("2026-12", "1982-01"))) }

test "a closed month stays as it is when the clock is set back" with scenarios {
  with_books(() => {
    close_and_correct()
    (shown, snapshot) = (run_command("b report"), run_command("b snapshot 2027-01"))
    before = saved_files()

    set_clock_back()
    expect run_command("b close 2027-01") == CommandResult { stdout: closed }
    expect run_command("b close 2026-06") == printed("2026-06 is closed")
    expect run_command("b close 2027-02") == stopped(1, "2027-02 hasn't begun")
    expect saved_files() == before
    expect run_command("b report") == shown
    expect transact("delete s1") == adjusted(3)
    expect run_command("b snapshot 2027-01") == snapshot
  })
}

type Ending = resumed | shortened | by_a_writer

test "a close that has started can be finished when the clock is set back" with scenarios {
  with_books(() => {
    early = start_writer("edit s1 amount=110")
    start_close("1m").signal(:kill)

    set_clock_back()
    expect run_command("b report 2027-01").stdout.starts_with("2027-01: closing")
    match each(Ending.all) {
      :resumed => {
        closer = start_command("b close 2027-01")
        expect closer.wait_for_exit(1s) is none
        expect finish_writer(early) == printed("committed #2")
        expect outcome(closer).stdout == closed
      }
      :shortened => {
        expect run_command("b close 2027-01 --grace 3s").stdout == closed_on_stragglers
        expect finish_writer(early) == adjusted(2)
      }
      :by_a_writer => {
        expect finish_writer(early) == printed("committed #2")
        expect transact("edit s2 amount=45") == adjusted(3)
      }
    }

    expect run_command("b report 2027-01").stdout.starts_with("2027-01: closed\n")
  })
}
