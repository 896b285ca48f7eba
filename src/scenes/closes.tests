// Who a close waits for, for how long, and how it's finished once it has been interrupted.
import server/scenarios { run_command, start_command, wait }
import ./helpers {
  adjusted, closed, closed_on_stragglers, finish_writer, outcome, printed, start_close,
  start_writer, stopped, transact, with_books,
}

test "a close drains earlier writers, and holds later ones back" with scenarios {
  with_books(() => {
    early = start_writer("edit s1 amount=110")
    had_not_touched = start_writer("add f1 2027-02-01 sale tea 1")
    closer = start_close("1m")

    had_not_touched.type_text("edit s2 amount=45\ncommit\n")
    had_not_touched.close_input()
    expect transact("add f2 2027-02-02 sale tea 2") == printed("committed #2")
    early.type_text("delete e1\n")
    wait(5s)
    expect had_not_touched.exit_code() is none

    expect finish_writer(early) == printed("committed #3")
    expect closer.wait_for_exit(1s) == 0 and closer.stdout() == closed
    expect outcome(had_not_touched) == adjusted(4)
  })
}

test "a writer that outlasts the grace period falls after the close" with scenarios {
  with_books(() => {
    slow = start_writer("edit s1 amount=110")
    closer = start_close("5s")
    expect closer.wait_for_exit(3s) is none
    expect closer.wait_for_exit(2s) == 0 and closer.stdout() == closed_on_stragglers
    expect finish_writer(slow) == adjusted(2)
  })
}

test "the grace period is 30 seconds unless it's set" with scenarios {
  with_books(() => {
    slow = start_writer("edit s1 amount=110")
    closer = start_command("b close 2027-01")
    expect closer.wait_for_exit(29900ms) is none
    if each(true, false) {
      expect finish_writer(slow) == printed("committed #2")
      expect outcome(closer).stdout == closed
    } else {
      expect closer.wait_for_exit(400ms) == 0 and closer.stdout() == closed_on_stragglers
      expect finish_writer(slow) == adjusted(2)
    }
  })
}

test "a close doesn't wait for a writer that died, rolled back or came later" with scenarios {
  with_books(() => {
    early = start_writer("edit s1 amount=110")
    closer = start_close("1m")
    late = start_writer("edit s2 amount=45")
    if each(true, false) { early.signal(:kill) } else { early.type_text("rollback\n") }
    expect closer.wait_for_exit(1s) == 0 and closer.stdout() == closed
    expect finish_writer(late) == adjusted(2)
  })
}

test "the next close waits for a writer whose adjustments it would book" with scenarios {
  with_books(() => {
    straggler = start_writer("edit s1 amount=110")
    closer = start_close("3s")
    late = start_writer("edit s2 amount=45")
    expect outcome(closer).exit_code == 0

    next = start_command("b close 2027-02")
    (first, second) = if each(true, false) { (straggler, late) } else { (late, straggler) }
    wait(1s)
    expect finish_writer(first) == adjusted(2)
    expect next.wait_for_exit(1s) is none
    expect finish_writer(second) == adjusted(3)
    expect outcome(next).stdout == "2027-02 is closed\n"
  })
}

test "a resumed close keeps its deadline, unless it's given a sooner one" with scenarios {
  with_books(() => {
    _ = start_writer("edit s1 amount=110")
    start_close("40s").signal(:kill)
    expect run_command("b close 2027-02")
      == stopped(1, "2027-01 is being closed, so finish that first")

    (option, left) = each(("", 39s), ("--grace 1h", 39s), ("--grace 3s", 3s))
    resumed = start_command("b close 2027-01 {option}")
    expect resumed.wait_for_exit(left - 1s) is none
    expect resumed.wait_for_exit(2s) == 0 and resumed.stdout() == closed_on_stragglers
  })
}

test "a held-back writer finishes a close whose closer died" with scenarios {
  with_books(() => {
    early = start_writer("edit s1 amount=110")
    start_close("10s").signal(:kill)
    if each(true, false) {
      expect finish_writer(early) == printed("committed #2")
      expect transact("edit s2 amount=45") == adjusted(3)
      expect run_command("b close 2027-01").stdout == closed
    } else {
      wait(10s)
      expect finish_writer(early) == adjusted(2)
      expect run_command("b close 2027-01").stdout == closed_on_stragglers
    }
  })
}
