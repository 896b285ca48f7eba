// An import or an undo meets a close as a script does, and is worked out afresh after its wait.
import server/scenarios { CommandResult, HostProcess, run_command, start_command, wait }
import ./helpers {
  adjusted, clashed, closed, finish_writer, first_export, import_rows, lines_from, outcome,
  overtaken, printed, revised_counts, saved_files, start_close, start_writer, transact, warned,
  with_a_mistake, with_first_export,
}

test "a close holds back only an import that changes its month's records" with scenarios {
  with_first_export(() => {
    early = start_writer("edit s1 amount=110")
    closer = start_close("1m")
    before = saved_files()
    expect run_command("b import revised.csv --dry-run")
      == printed("{revised_counts}\nnothing saved")
    expect import_rows(first_export).stdout.ends_with("nothing to commit\n")
    expect saved_files() == before
    expect import_rows("s2,2027-01-20,sale,cake,40,\ne1,2027-01-01,sale,tea,1,", "--prefer books")
      == printed("0 added, 0 updated, 2 unchanged\ncommitted #3")
    expect import_rows("{first_export}\nf1,2027-02-01,sale,tea,1,")
      == printed("1 added, 0 updated, 2 unchanged\ncommitted #4")

    importer = start_command("b import revised.csv")
    expect importer.wait_for_exit(5s) is none and closer.exit_code() is none
    expect finish_writer(early) == printed("committed #5")
    expect closer.wait_for_exit(1s) == 0 and closer.stdout() == closed
    expect outcome(importer)
      == printed("{revised_counts}\ncommitted #6, with adjustments in 2027-02")
  })
}

// Starts the revised import behind a barrier, which has 10s to run and whose closer has died.
fn start_held_back_import() -> HostProcess {
  early = start_writer("edit s1 amount=110")
  start_close("12s").signal(:kill)
  importer = start_command("b import revised.csv")
  expect importer.wait_for_exit(1s) is none and early.exit_code() is none
  importer
}

type Meanwhile = same_added | other_added | added_and_deleted | row_revised | row_deleted

test "an import that waited for a close works its rows out afresh" with scenarios {
  with_first_export(() => {
    importer = start_held_back_import()
    reply = "committed #4, with adjustments in 2027-02"
    match each(Meanwhile.all) {
      :same_added => {
        expect transact("add i3 2027-02-11 sale web 3").exit_code == 0
        expect outcome(importer) == printed("0 added, 1 updated, 2 unchanged\n{reply}")
      }
      :other_added => {
        expect transact("add i3 2027-02-11 sale web 4").exit_code == 0
        expect outcome(importer)
          == clashed("line 4: record i3 has amount 4.00 in the books, but 3.00 in the file")
      }
      :added_and_deleted => {
        expect transact("add i3 2027-02-11 sale web 3").exit_code == 0
        expect transact("delete i3").exit_code == 0
        expect outcome(importer) == clashed("line 4: record i3 was deleted")
      }
      :row_deleted => {
        expect transact("delete i2").exit_code == 0
        expect outcome(importer)
          == warned("{revised_counts}\n{reply}", "line 3: record i2 stays deleted")
      }
      :row_revised => {
        expect import_rows("i2,2027-02-10,sale,web,9,").exit_code == 0
        expect outcome(importer) == printed("1 added, 2 updated, 0 unchanged\n{reply}")
      }
    }
  })
}

const before_the_mistake: List<Text> = [
  "i1 2027-01-10 sale web 1.00",
  "i2 2027-02-10 sale web 2.00",
]

fn web_sales() -> List<Text> { lines_from("records").filter(line => line.contains(" web ")) }

test "a close holds back only an undo that changes its month's records" with scenarios {
  with_a_mistake(() => {
    expect transact("add f1 2027-02-01 sale tea 1") == printed("committed #3")
    early = start_writer("edit s1 amount=110")
    closer = start_close("1m")
    expect run_command("b undo 3") == printed("committed #4")

    undoer = start_command("b undo 2")
    expect undoer.wait_for_exit(5s) is none and closer.exit_code() is none
    expect finish_writer(early) == printed("committed #5")
    expect closer.wait_for_exit(1s) == 0 and closer.stdout() == closed
    expect outcome(undoer) == adjusted(6)
    expect web_sales() == before_the_mistake
    expect lines_from("snapshot 2027-01").has("i1 2027-01-10 sale web 10.00")
  })
}

test "an undo that waited for a close is worked out afresh" with scenarios {
  with_a_mistake(() => {
    expect transact("delete i3") == printed("committed #3")
    early = start_writer("edit s1 amount=110")
    start_close("1m").signal(:kill)
    undoer = start_command("b undo 2")
    expect undoer.wait_for_exit(1s) is none

    // i3 was back already when the undo began.
    (meanwhile, reply) = each(
      ("add i3 2027-02-11 sale web 3", adjusted(5)),
      ("add i3 2027-02-11 sale web 4", overtaken("record i3 was last changed in #4, by unnamed")),
      ("edit i1 memo=checked", overtaken("record i1 was last changed in #4, by unnamed")),
      ("edit i1 amount=1", printed("committed #5")),
      ("edit i1 amount=1\nadd i2 2027-02-10 sale web 2", printed("nothing to commit")),
    )
    early.type_text("{meanwhile}\n")
    expect finish_writer(early) == printed("committed #4")
    expect outcome(undoer) == reply
    expect (web_sales() == before_the_mistake) == (reply.exit_code == 0)
    expect run_command("b report 2027-01").stdout.starts_with("2027-01: closed\n")
  })
}

// Holds a command back at January's barrier, and then races February's close against it.
fn expect_next_close_to_wait(command: Str, reply: CommandResult) {
  early = start_writer("edit s1 amount=110")
  closer = start_close("1m")
  held_back = start_command(command)
  wait(1s)
  simulate(only: [], () => {
    early.signal(:kill)
    expect run_command("b close 2027-01").stdout == closed
    expect run_command("b close 2027-02").stdout == "2027-02 is closed\n"
    expect outcome(held_back) == reply
    expect outcome(closer).stdout == closed
  })
}

test "the next close waits for an import whose adjustments it would book" with scenarios {
  reply = printed("{revised_counts}\ncommitted #3, with adjustments in 2027-02")
  with_first_export(() => expect_next_close_to_wait("b import revised.csv", reply))
}

test "the next close waits for an undo whose adjustments it would book" with scenarios {
  with_a_mistake(() => expect_next_close_to_wait("b undo 2", adjusted(3)))
}
