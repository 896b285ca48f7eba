// Commands that run at once overwrite nothing unseen, and act as if one ran after the other.
import sim
import tasks
import server/scenarios { CommandResult, check_concurrent, power_loss, run_command }
import ./helpers {
  Column, column, correction, finish_writer, import_reads, printed, revised_counts, start_writer,
  stopped, transact, undo_reads, with_a_mistake, with_books, with_first_export, write_export,
}

test "of two edits to one record, the second to commit is refused whole" with scenarios {
  with_books(() => {
    slow = start_writer("edit s1 amount=1\ndelete s2")
    expect transact("edit s1 amount=2") == printed("committed #2")
    after_first = run_command("b records")
    expect finish_writer(slow) == stopped(4, "line 4: someone else changed record s1 first")
    expect run_command("b records") == after_first
  })
}

test "a transaction sees what others commit, and doesn't hold them up" with scenarios {
  with_books(() => {
    slow = start_writer("delete s2")
    expect transact("add s3 2027-01-06 sale tea 2") == printed("committed #2")
    slow.type_text("edit s3 amount=3\n")
    expect finish_writer(slow) == printed("committed #3")
  })
}

test "a script that hadn't seen an import's change is refused" with scenarios {
  with_first_export(() => {
    slow = start_writer("edit i1 category=shop")
    expect run_command("b import revised.csv") == printed("{revised_counts}\ncommitted #3")
    expect finish_writer(slow) == stopped(4, "line 3: someone else changed record i1 first")
  })
}

test "a script that hadn't seen an undo is refused" with scenarios {
  with_a_mistake(() => {
    slow = start_writer("edit i1 category=shop")
    expect run_command("b undo 2") == printed("committed #3")
    expect finish_writer(slow) == stopped(4, "line 3: someone else changed record i1 first")
  })
}

const web_batch = "begin\nadd i1 2027-01-10 sale web 1\nadd i2 2027-01-11 sale web 2\ncommit\n"

table Concurrent | arguments: Str    | input: Str {
  correct        | "b run"           | correction
  add_batch      | "b run"           | web_batch
  close          | "b close 2027-01" | ""
  list           | "b records"       | ""
}

test "two commands at once act as if one ran after the other" (
  first: Concurrent,
  second: Concurrent,
) with scenarios {
  set_time_limit(120s)
  with_books(() => {
    check_concurrent(
      first.arguments,
      second.arguments,
      reads: ["b report"],
      busy: ["someone else changed record"],  // The loser of a conflict is run again.
      first_input: first.input,
      second_input: second.input,
    )
  })
}

test "an import and another command at once act as if one ran after the other" with scenarios {
  set_time_limit(120s)
  with_first_export(() => {
    write_export("other.csv", "i1,2027-01-10,sale,shop,1,\ni2,2027-02-10,sale,web,9,")
    (other, input) = each(
      ("b run", "begin\nedit i1 amount=7\ncommit"),
      ("b run", "begin\nedit i1 category=shop\ncommit"),
      ("b run", "begin\ndelete i1\ncommit"),
      ("b import other.csv", ""),
      ("b close 2027-01", ""),
    )
    check_concurrent(
      "b import revised.csv",
      other,
      reads: import_reads,
      busy: ["someone else changed record"],
      second_input: input,
    )
  })
}

test "an undo and another command at once act as if one ran after the other" with scenarios {
  set_time_limit(120s)
  with_a_mistake(() => {
    write_export("other.csv", "i1,2027-01-10,sale,shop,1,")
    (other, input) = each(
      ("b undo 2", ""),
      ("b run", "begin\nedit i1 memo=checked\ncommit"),
      ("b import other.csv", ""),
      ("b close 2027-01", ""),
    )
    check_concurrent(
      "b undo 2",
      other,
      reads: undo_reads,
      busy: ["someone else changed record"],
      second_input: input,
    )
  })
}

// Returns the first report that shows January closed, if one of a few does.
fn watch_for_close() -> CommandResult {
  for _ in 0..3 {
    shown = run_command("b report 2027-01")
    if shown.stdout.starts_with("2027-01: closed") { return shown }
    _ = tasks.sleep(200ms)
  }

  CommandResult {}
}

test "the owner, the bookkeeper and the importer work at once, while things fail" with scenarios {
  set_time_limit(120s)
  with_books(() => {
    sim.set_max_delay(500ms)
    results = simulate(() => tasks.map_index(4, role => match role {
      0 => run_command("b run", input: correction.replace("commit", "pause 200ms\ncommit"))
      1 => run_command("b run", input: web_batch)
      2 => run_command("b close 2027-01 --grace 300ms")
      else => watch_for_close()
    }))

    power_loss()
    expect run_command("b close 2027-01").exit_code == 0
    final_report = run_command("b report 2027-01").stdout
    if results[3].stdout.starts_with("2027-01: closed") {
      expect column(results[3].stdout, :booked) == column(final_report, :booked)
    }

    for wanted in Column.all {
      cells = column(final_report, wanted)
      has_correction = cells.get("bread") == "110.00"
      has_batch = cells.has("web")
      expect cells.get("bread") == if has_correction { "110.00" } else { "100.00" }
      expect cells.has("rent") == not has_correction
      expect not has_batch or cells.get("web") == "3.00"
      for (reply, is_there) in [
        (results[0].stdout, has_correction),
        (results[1].stdout, has_batch),
      ] {
        if reply.starts_with("committed") {
          expect is_there == (wanted is :corrected or not reply.contains("adjustments"))
        }
      }
    }
  })
}
