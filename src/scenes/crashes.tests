// Nothing is lost or half saved, whatever crashes or fails, even if an older head is put back.
import tasks
import server/scenarios {
  check_all_or_nothing, check_concurrent, power_loss, read_file, run_command, write_file,
}
import ../main { with_no_books }
import ./helpers {
  adjusted, closed, closed_on_stragglers, column, correction, finish_writer, first_export,
  import_reads, outcome, printed, start_close, start_writer, transact, undo_reads, with_a_mistake,
  with_books, with_first_export, write_export,
}

test "whatever fails, a transaction is saved whole or not at all" with scenarios {
  with_books(() => {
    if each(true, false) { expect run_command("b close 2027-01").stdout == closed }
    check_all_or_nothing(
      "b run",
      input: correction,
      reads: ["b report", "b records"],
      ignored_files: ["b/journal", "b/head"],
    )
  })
}

test "whatever fails, an import's records and rows are saved together or not at all"
    with scenarios {
  set_time_limit(120s)
  with_first_export(() => {
    if each(true, false) { expect run_command("b close 2027-01").stdout == closed }
    check_all_or_nothing("b import revised.csv", reads: import_reads, ignored_files: [
      "b/journal", "b/head",
    ])
  })
}

test "whatever fails, an undo is saved whole or not at all" with scenarios {
  set_time_limit(120s)
  with_a_mistake(() => {
    if each(true, false) { expect run_command("b close 2027-01").stdout == closed }
    check_all_or_nothing("b undo 2", reads: undo_reads, ignored_files: ["b/journal", "b/head"])
  })
}

test "whatever fails, new books can still be started" with scenarios {
  with_no_books(() => check_all_or_nothing("b init", reads: ["b report"]))
}

// A close isn't all or nothing, since it may stop at its barrier.
test "whatever interrupts a close, closing again gives the same month" with scenarios {
  with_books(() => {
    expected = run_command("b report 2027-01").stdout
    first = simulate(() => run_command("b close 2027-01 --grace 1s"))
    if first.exit_code == 0 {
      power_loss()
      expect run_command("b report 2027-01").stdout.starts_with("2027-01: closed")
    }

    expect run_command("b close 2027-01").stdout == closed
    expect column(run_command("b report 2027-01").stdout, :booked) == column(expected, :booked)
    expect run_command("b run", input: correction) == adjusted(2)
  })
}

test "whichever call the disk fails, a command that stops has exit code 3" with scenarios {
  with_books(() => {
    write_file("script", correction)
    write_export("till.csv", first_export)
    command = each(
      "b run script",
      "b import till.csv",
      "b undo 1",
      "b close 2027-01",
      "b report",
      "new init",
    )
    reply = simulate(only: [:error], () => run_command(command))
    expect reply.exit_code == if reply.stderr.contains("monthend: ") { 3 } else { 0 }
  })
}

fn saved_head() -> Text { read_file("b/head") else panic("the books have a head") }

test "an older head neither reopens a month nor loses a commit" with scenarios {
  with_books(() => {
    var heads: List<Text> = [saved_head()]
    slow = start_writer("edit s1 amount=110")
    closer = start_close("1m")
    heads.push(saved_head())
    expect finish_writer(slow) == printed("committed #2")
    expect outcome(closer).stdout == closed
    heads.push(saved_head())
    expect transact("edit s2 amount=45") == adjusted(3)
    (shown, history) = (run_command("b report"), run_command("b history s2"))

    write_file("b/head", heads[each(0..3)])
    expect run_command("b report") == shown
    expect transact("delete e1") == adjusted(4)
    expect run_command("b history s2") == history
  })
}

test "a head that lacks only the seal doesn't reopen the month" with scenarios {
  with_books(() => {
    slow = start_writer("edit s1 amount=110")
    closer = start_close("3s")
    older = saved_head()
    expect outcome(closer).stdout == closed_on_stragglers
    write_file("b/head", older)
    expect run_command("b report 2027-01").stdout.starts_with("2027-01: closed\n")
    expect finish_writer(slow) == adjusted(2)
  })
}

test "whatever fails, a write after an older head was put back loses nothing" with scenarios {
  with_books(() => {
    older = saved_head()
    expect run_command("b close 2027-01").stdout == closed
    write_file("b/head", older)
    power_loss()
    check_all_or_nothing(
      "b run",
      input: correction,
      reads: ["b report", "b records"],
      ignored_files: ["b/journal", "b/head"],
    )
  })
}

// A backup of books that are in use can have an older head, and part of a line at its end.
fn restore_as_backup(head: Str, unfinished_bytes: Size) {
  lines = read_file("b/journal") else panic("the books have a journal")
  write_file("b/journal", lines + "x".repeat(unfinished_bytes))
  write_file("b/head", head)
}

test "a report misses nothing while a write tidies up after an older head" with scenarios {
  with_books(() => {
    older = saved_head()
    expect run_command("b close 2027-01").stdout == closed
    restore_as_backup(older, 2000)
    check_concurrent("b report 2027-01", "b run", reads: ["b report"], second_input: correction)
  })
}

test "a reader sees all that was already saved, wherever it overlaps a write" with scenarios {
  set_time_limit(120s)
  with_books(() => {
    var heads: List<Text> = [saved_head()]
    expect run_command("b close 2027-01").stdout == closed
    heads.push(saved_head())
    expect transact("delete s2") == adjusted(2)
    heads.push(saved_head())
    before = run_command("b report")

    restore_as_backup(heads[each(0..3)], each(0, 1, 2000))
    (shown, written) = simulate(
      only: [],
      () => tasks.all(() => run_command("b report"), () => run_command("b run", input: correction)),
    )
    expect written == adjusted(3)
    expect shown == before or shown == run_command("b report")
  })
}
