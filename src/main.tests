// These tests run the real main on a simulated machine.
import sim
import tasks
import server/scenarios {
  CommandResult, check_all_or_nothing, check_concurrent, main_host, power_loss, read_file,
  run_command, write_file,
}
import ./scenes/helpers {
  Column, adjusted, closed, closed_on_stragglers, column, correction, finish_writer, first_export,
  outcome, printed, revised_counts, start_close, start_writer, stopped, transact, with_a_mistake,
  with_books, with_first_export, write_export,
}

// Runs a scene on a simulated machine that has the program, and no books yet.
pub fn with_no_books(scene: fn()) { scenarios.run(main, autostart: false, scene) }

test "of two edits to one record, the second to commit is refused whole" with scenarios {
  with_books(() => {
    slow = start_writer("edit s1 amount=1\ndelete s2")
    expect transact("edit s1 amount=2") == printed("committed #2")
    after_first = run_command("b records")
    expect finish_writer(slow) == stopped(4, "line 4: someone else changed record s1 first")
    expect run_command("b records") == after_first
  })
}

test "a transaction sees what others commit, and doesn't hold them up" with scenarios {
  with_books(() => {
    slow = start_writer("delete s2")
    expect transact("add s3 2027-01-06 sale tea 2") == printed("committed #2")
    slow.type_text("edit s3 amount=3\n")
    expect finish_writer(slow) == printed("committed #3")
  })
}

test "mistaken commands, and damaged books" with scenarios {
  with_books(() => {
    expect run_command("b init") == stopped(2, "that folder already has books")
    expect run_command("typo run")
      == stopped(2, "there are no books in that folder (init starts them)")
    expect run_command("b run x") == stopped(2, "\"x\": no such file or folder")
    expect run_command("b run {each("b", "b/head/x")}").exit_code == 2
    expect run_command("b records 2027-13").exit_code == 2
    write_file("b/journal", "")
    expect run_command("b records") == stopped(3, "the books are damaged: the journal is cut short")
  })
}

test "a close of a mistyped folder doesn't make it" with scenarios {
  with_books(() => {
    expect run_command("typo close 2027-01")
      == stopped(2, "there are no books in that folder (init starts them)")
    expect not main_host().run_function(() => io.exists("typo"))
  })
}

fn saved_head() -> Text { read_file("b/head") else panic("the books have a head") }

test "an older head neither reopens a month nor loses a commit" with scenarios {
  with_books(() => {
    var heads: List<Text> = [saved_head()]
    slow = start_writer("edit s1 amount=110")
    closer = start_close("1m")
    heads.push(saved_head())
    expect finish_writer(slow) == printed("committed #2")
    expect outcome(closer).stdout == closed
    heads.push(saved_head())
    expect transact("edit s2 amount=45") == adjusted(3)
    (shown, history) = (run_command("b report"), run_command("b history s2"))

    write_file("b/head", heads[each(0..3)])
    expect run_command("b report") == shown
    expect transact("delete e1") == adjusted(4)
    expect run_command("b history s2") == history
  })
}

test "a head that lacks only the seal doesn't reopen the month" with scenarios {
  with_books(() => {
    slow = start_writer("edit s1 amount=110")
    closer = start_close("3s")
    older = saved_head()
    expect outcome(closer).stdout == closed_on_stragglers
    write_file("b/head", older)
    expect run_command("b report 2027-01").stdout.starts_with("2027-01: closed\n")
    expect finish_writer(slow) == adjusted(2)
  })
}

test "whatever fails, a write after an older head was put back loses nothing" with scenarios {
  with_books(() => {
    older = saved_head()
    expect run_command("b close 2027-01").stdout == closed
    write_file("b/head", older)
    power_loss()
    check_all_or_nothing(
      "b run",
      input: correction,
      reads: ["b report", "b records"],
      ignored_files: ["b/journal", "b/head"],
    )
  })
}

// A backup of books that are in use can have an older head, and part of a line at its end.
fn restore_as_backup(head: Str, unfinished_bytes: Size) {
  lines = read_file("b/journal") else panic("the books have a journal")
  write_file("b/journal", lines + "x".repeat(unfinished_bytes))
  write_file("b/head", head)
}

test "a report misses nothing while a write tidies up after an older head" with scenarios {
  with_books(() => {
    older = saved_head()
    expect run_command("b close 2027-01").stdout == closed
    restore_as_backup(older, 2000)
    check_concurrent("b report 2027-01", "b run", reads: ["b report"], second_input: correction)
  })
}

test "a reader sees all that was already saved, wherever it overlaps a write" with scenarios {
  set_time_limit(120s)
  with_books(() => {
    var heads: List<Text> = [saved_head()]
    expect run_command("b close 2027-01").stdout == closed
    heads.push(saved_head())
    expect transact("delete s2") == adjusted(2)
    heads.push(saved_head())
    before = run_command("b report")

    restore_as_backup(heads[each(0..3)], each(0, 1, 2000))
    (shown, written) = simulate(
      only: [],
      () => tasks.all(() => run_command("b report"), () => run_command("b run", input: correction)),
    )
    expect written == adjusted(3)
    expect shown == before or shown == run_command("b report")
  })
}

const web_batch = "begin\nadd i1 2027-01-10 sale web 1\nadd i2 2027-01-11 sale web 2\ncommit\n"

test "whatever fails, a transaction is saved whole or not at all" with scenarios {
  with_books(() => {
    if each(true, false) { expect run_command("b close 2027-01").stdout == closed }
    check_all_or_nothing(
      "b run",
      input: correction,
      reads: ["b report", "b records"],
      ignored_files: ["b/journal", "b/head"],
    )
  })
}

test "whichever call the disk fails, a command that stops has exit code 3" with scenarios {
  with_books(() => {
    write_file("script", correction)
    write_export("till.csv", first_export)
    command = each(
      "b run script",
      "b import till.csv",
      "b undo 1",
      "b close 2027-01",
      "b report",
      "new init",
    )
    reply = simulate(only: [:error], () => run_command(command))
    expect reply.exit_code == if reply.stderr.contains("monthend: ") { 3 } else { 0 }
  })
}

test "whatever fails, new books can still be started" with scenarios {
  with_no_books(() => check_all_or_nothing("b init", reads: ["b report"]))
}

// A close isn't all or nothing, since it may stop at its barrier.
test "whatever interrupts a close, closing again gives the same month" with scenarios {
  with_books(() => {
    expected = run_command("b report 2027-01").stdout
    first = simulate(() => run_command("b close 2027-01 --grace 1s"))
    if first.exit_code == 0 {
      power_loss()
      expect run_command("b report 2027-01").stdout.starts_with("2027-01: closed")
    }

    expect run_command("b close 2027-01").stdout == closed
    expect column(run_command("b report 2027-01").stdout, :booked) == column(expected, :booked)
    expect run_command("b run", input: correction) == adjusted(2)
  })
}

table Concurrent | arguments: Str    | input: Str {
  correct        | "b run"           | correction
  add_batch      | "b run"           | web_batch
  close          | "b close 2027-01" | ""
  list           | "b records"       | ""
}

test "two commands at once act as if one ran after the other" (
  first: Concurrent,
  second: Concurrent,
) with scenarios {
  set_time_limit(120s)
  with_books(() => {
    check_concurrent(
      first.arguments,
      second.arguments,
      reads: ["b report"],
      busy: ["someone else changed record"],  // The loser of a conflict is run again.
      first_input: first.input,
      second_input: second.input,
    )
  })
}

// Returns the first report that shows January closed, if one of a few does.
fn watch_for_close() -> CommandResult {
  for _ in 0..3 {
    shown = run_command("b report 2027-01")
    if shown.stdout.starts_with("2027-01: closed") { return shown }
    _ = tasks.sleep(200ms)
  }

  CommandResult {}
}

test "the owner, the bookkeeper and the importer work at once, while things fail" with scenarios {
  set_time_limit(120s)
  with_books(() => {
    sim.set_max_delay(500ms)
    results = simulate(() => tasks.map_index(4, role => match role {
      0 => run_command("b run", input: correction.replace("commit", "pause 200ms\ncommit"))
      1 => run_command("b run", input: web_batch)
      2 => run_command("b close 2027-01 --grace 300ms")
      else => watch_for_close()
    }))

    power_loss()
    expect run_command("b close 2027-01").exit_code == 0
    final_report = run_command("b report 2027-01").stdout
    if results[3].stdout.starts_with("2027-01: closed") {
      expect column(results[3].stdout, :booked) == column(final_report, :booked)
    }

    for wanted in Column.all {
      cells = column(final_report, wanted)
      has_correction = cells.get("bread") == "110.00"
      has_batch = cells.has("web")
      expect cells.get("bread") == if has_correction { "110.00" } else { "100.00" }
      expect cells.has("rent") == not has_correction
      expect not has_batch or cells.get("web") == "3.00"
      for (reply, is_there) in [
        (results[0].stdout, has_correction),
        (results[1].stdout, has_batch),
      ] {
        if reply.starts_with("committed") {
          expect is_there == (wanted is :corrected or not reply.contains("adjustments"))
        }
      }
    }
  })
}

test "a script that hadn't seen an import's change is refused" with scenarios {
  with_first_export(() => {
    slow = start_writer("edit i1 category=shop")
    expect run_command("b import revised.csv") == printed("{revised_counts}\ncommitted #3")
    expect finish_writer(slow) == stopped(4, "line 3: someone else changed record i1 first")
  })
}

// The dry runs show which rows are remembered: with the wrong ones, they count no update.
const import_reads: List<Text> = [
  "b report",
  "b records",
  "b import till.csv --dry-run",
  "b import revised.csv --dry-run",
]

test "whatever fails, an import's records and rows are saved together or not at all"
    with scenarios {
  set_time_limit(120s)
  with_first_export(() => {
    if each(true, false) { expect run_command("b close 2027-01").stdout == closed }
    check_all_or_nothing("b import revised.csv", reads: import_reads, ignored_files: [
      "b/journal", "b/head",
    ])
  })
}

test "an import and another command at once act as if one ran after the other" with scenarios {
  set_time_limit(120s)
  with_first_export(() => {
    write_export("other.csv", "i1,2027-01-10,sale,shop,1,\ni2,2027-02-10,sale,web,9,")
    (other, input) = each(
      ("b run", "begin\nedit i1 amount=7\ncommit"),
      ("b run", "begin\nedit i1 category=shop\ncommit"),
      ("b run", "begin\ndelete i1\ncommit"),
      ("b import other.csv", ""),
      ("b close 2027-01", ""),
    )
    check_concurrent(
      "b import revised.csv",
      other,
      reads: import_reads,
      busy: ["someone else changed record"],
      second_input: input,
    )
  })
}

test "a script that hadn't seen an undo is refused" with scenarios {
  with_a_mistake(() => {
    slow = start_writer("edit i1 category=shop")
    expect run_command("b undo 2") == printed("committed #3")
    expect finish_writer(slow) == stopped(4, "line 3: someone else changed record i1 first")
  })
}

const undo_reads: List<Text> = ["b report", "b records", "b history i2"]

test "whatever fails, an undo is saved whole or not at all" with scenarios {
  set_time_limit(120s)
  with_a_mistake(() => {
    if each(true, false) { expect run_command("b close 2027-01").stdout == closed }
    check_all_or_nothing("b undo 2", reads: undo_reads, ignored_files: ["b/journal", "b/head"])
  })
}

test "an undo and another command at once act as if one ran after the other" with scenarios {
  set_time_limit(120s)
  with_a_mistake(() => {
    write_export("other.csv", "i1,2027-01-10,sale,shop,1,")
    (other, input) = each(
      ("b undo 2", ""),
      ("b run", "begin\nedit i1 memo=checked\ncommit"),
      ("b import other.csv", ""),
      ("b close 2027-01", ""),
    )
    check_concurrent(
      "b undo 2",
      other,
      reads: undo_reads,
      busy: ["someone else changed record"],
      second_input: input,
    )
  })
}
