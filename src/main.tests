// These tests run the real main on a simulated machine.
import sim
import tasks
import server/scenarios {
  CommandResult, HostProcess, check_all_or_nothing, check_concurrent, main_host, power_loss,
  read_file, run_command, start_command, write_file,
}
import ./model { Edit, Field, Id, Item, Items, Model, Month, Prefer, Work, month_name }
import ./scenes/helpers {
  Column, adjusted, closed, closed_on_stragglers, column, correction, finish_writer, first_export,
  import_rows, lines_from, outcome, printed, revised_counts, saved_files, set_clock, start_close,
  start_of, start_writer, stopped, transact, with_a_mistake, with_books, with_empty_books,
  with_first_export, write_export,
}

// Runs a scene on a simulated machine that has the program, and no books yet.
pub fn with_no_books(scene: fn()) { scenarios.run(main, autostart: false, scene) }

test "of two edits to one record, the second to commit is refused whole" with scenarios {
  with_books(() => {
    slow = start_writer("edit s1 amount=1\ndelete s2")
    expect transact("edit s1 amount=2") == printed("committed #2")
    after_first = run_command("b records")
    expect finish_writer(slow) == stopped(4, "line 4: someone else changed record s1 first")
    expect run_command("b records") == after_first
  })
}

test "a transaction sees what others commit, and doesn't hold them up" with scenarios {
  with_books(() => {
    slow = start_writer("delete s2")
    expect transact("add s3 2027-01-06 sale tea 2") == printed("committed #2")
    slow.type_text("edit s3 amount=3\n")
    expect finish_writer(slow) == printed("committed #3")
  })
}

test "mistaken commands, and damaged books" with scenarios {
  with_books(() => {
    expect run_command("b init") == stopped(2, "that folder already has books")
    expect run_command("typo run")
      == stopped(2, "there are no books in that folder (init starts them)")
    expect run_command("b run x") == stopped(2, "\"x\": no such file or folder")
    expect run_command("b run {each("b", "b/head/x")}").exit_code == 2
    expect run_command("b records 2027-13").exit_code == 2
    write_file("b/journal", "")
    expect run_command("b records") == stopped(3, "the books are damaged: the journal is cut short")
  })
}

test "a close of a mistyped folder doesn't make it" with scenarios {
  with_books(() => {
    expect run_command("typo close 2027-01")
      == stopped(2, "there are no books in that folder (init starts them)")
    expect not main_host().run_function(() => io.exists("typo"))
  })
}

fn saved_head() -> Text { read_file("b/head") else panic("the books have a head") }

test "an older head neither reopens a month nor loses a commit" with scenarios {
  with_books(() => {
    var heads: List<Text> = [saved_head()]
    slow = start_writer("edit s1 amount=110")
    closer = start_close("1m")
    heads.push(saved_head())
    expect finish_writer(slow) == printed("committed #2")
    expect outcome(closer).stdout == closed
    heads.push(saved_head())
    expect transact("edit s2 amount=45") == adjusted(3)
    (shown, history) = (run_command("b report"), run_command("b history s2"))

    write_file("b/head", heads[each(0..3)])
    expect run_command("b report") == shown
    expect transact("delete e1") == adjusted(4)
    expect run_command("b history s2") == history
  })
}

test "a head that lacks only the seal doesn't reopen the month" with scenarios {
  with_books(() => {
    slow = start_writer("edit s1 amount=110")
    closer = start_close("3s")
    older = saved_head()
    expect outcome(closer).stdout == closed_on_stragglers
    write_file("b/head", older)
    expect run_command("b report 2027-01").stdout.starts_with("2027-01: closed\n")
    expect finish_writer(slow) == adjusted(2)
  })
}

test "whatever fails, a write after an older head was put back loses nothing" with scenarios {
  with_books(() => {
    older = saved_head()
    expect run_command("b close 2027-01").stdout == closed
    write_file("b/head", older)
    power_loss()
    check_all_or_nothing(
      "b run",
      input: correction,
      reads: ["b report", "b records"],
      ignored_files: ["b/journal", "b/head"],
    )
  })
}

// A backup of books that are in use can have an older head, and part of a line at its end.
fn restore_as_backup(head: Str, unfinished_bytes: Size) {
  lines = read_file("b/journal") else panic("the books have a journal")
  write_file("b/journal", lines + "x".repeat(unfinished_bytes))
  write_file("b/head", head)
}

test "a report misses nothing while a write tidies up after an older head" with scenarios {
  with_books(() => {
    older = saved_head()
    expect run_command("b close 2027-01").stdout == closed
    restore_as_backup(older, 2000)
    check_concurrent("b report 2027-01", "b run", reads: ["b report"], second_input: correction)
  })
}

test "a reader sees all that was already saved, wherever it overlaps a write" with scenarios {
  set_time_limit(120s)
  with_books(() => {
    var heads: List<Text> = [saved_head()]
    expect run_command("b close 2027-01").stdout == closed
    heads.push(saved_head())
    expect transact("delete s2") == adjusted(2)
    heads.push(saved_head())
    before = run_command("b report")

    restore_as_backup(heads[each(0..3)], each(0, 1, 2000))
    (shown, written) = simulate(
      only: [],
      () => tasks.all(() => run_command("b report"), () => run_command("b run", input: correction)),
    )
    expect written == adjusted(3)
    expect shown == before or shown == run_command("b report")
  })
}

const web_batch = "begin\nadd i1 2027-01-10 sale web 1\nadd i2 2027-01-11 sale web 2\ncommit\n"

test "whatever fails, a transaction is saved whole or not at all" with scenarios {
  with_books(() => {
    if each(true, false) { expect run_command("b close 2027-01").stdout == closed }
    check_all_or_nothing(
      "b run",
      input: correction,
      reads: ["b report", "b records"],
      ignored_files: ["b/journal", "b/head"],
    )
  })
}

test "whichever call the disk fails, a command that stops has exit code 3" with scenarios {
  with_books(() => {
    write_file("script", correction)
    write_export("till.csv", first_export)
    command = each(
      "b run script",
      "b import till.csv",
      "b undo 1",
      "b close 2027-01",
      "b report",
      "new init",
    )
    reply = simulate(only: [:error], () => run_command(command))
    expect reply.exit_code == if reply.stderr.contains("monthend: ") { 3 } else { 0 }
  })
}

test "whatever fails, new books can still be started" with scenarios {
  with_no_books(() => check_all_or_nothing("b init", reads: ["b report"]))
}

// A close isn't all or nothing, since it may stop at its barrier.
test "whatever interrupts a close, closing again gives the same month" with scenarios {
  with_books(() => {
    expected = run_command("b report 2027-01").stdout
    first = simulate(() => run_command("b close 2027-01 --grace 1s"))
    if first.exit_code == 0 {
      power_loss()
      expect run_command("b report 2027-01").stdout.starts_with("2027-01: closed")
    }

    expect run_command("b close 2027-01").stdout == closed
    expect column(run_command("b report 2027-01").stdout, :booked) == column(expected, :booked)
    expect run_command("b run", input: correction) == adjusted(2)
  })
}

table Concurrent | arguments: Str    | input: Str {
  correct        | "b run"           | correction
  add_batch      | "b run"           | web_batch
  close          | "b close 2027-01" | ""
  list           | "b records"       | ""
}

test "two commands at once act as if one ran after the other" (
  first: Concurrent,
  second: Concurrent,
) with scenarios {
  set_time_limit(120s)
  with_books(() => {
    check_concurrent(
      first.arguments,
      second.arguments,
      reads: ["b report"],
      busy: ["someone else changed record"],  // The loser of a conflict is run again.
      first_input: first.input,
      second_input: second.input,
    )
  })
}

// Returns the first report that shows January closed, if one of a few does.
fn watch_for_close() -> CommandResult {
  for _ in 0..3 {
    shown = run_command("b report 2027-01")
    if shown.stdout.starts_with("2027-01: closed") { return shown }
    _ = tasks.sleep(200ms)
  }

  CommandResult {}
}

test "the owner, the bookkeeper and the importer work at once, while things fail" with scenarios {
  set_time_limit(120s)
  with_books(() => {
    sim.set_max_delay(500ms)
    results = simulate(() => tasks.map_index(4, role => match role {
      0 => run_command("b run", input: correction.replace("commit", "pause 200ms\ncommit"))
      1 => run_command("b run", input: web_batch)
      2 => run_command("b close 2027-01 --grace 300ms")
      else => watch_for_close()
    }))

    power_loss()
    expect run_command("b close 2027-01").exit_code == 0
    final_report = run_command("b report 2027-01").stdout
    if results[3].stdout.starts_with("2027-01: closed") {
      expect column(results[3].stdout, :booked) == column(final_report, :booked)
    }

    for wanted in Column.all {
      cells = column(final_report, wanted)
      has_correction = cells.get("bread") == "110.00"
      has_batch = cells.has("web")
      expect cells.get("bread") == if has_correction { "110.00" } else { "100.00" }
      expect cells.has("rent") == not has_correction
      expect not has_batch or cells.get("web") == "3.00"
      for (reply, is_there) in [
        (results[0].stdout, has_correction),
        (results[1].stdout, has_batch),
      ] {
        if reply.starts_with("committed") {
          expect is_there == (wanted is :corrected or not reply.contains("adjustments"))
        }
      }
    }
  })
}

type Timing = before_the_close | within_grace | after_grace | after_the_barrier | killed

data Writer { timing: Timing, edits: [Edit; 2] }
data Round { writers: [Writer; 3], is_interrupted: Bool, skips_a_month: Bool, clock: Month }
data InFlight { timing: Timing, work: Work, process: HostProcess }

// All the work is done in the model's last month. A round's `clock` is only for a refused close.
const present: Month = 7

fn launch(books: Model, writer: Writer) -> InFlight {
  work = books.plan(writer.edits)
  InFlight { timing: writer.timing, work, process: start_writer(work.script) }
}

fn land(edit books: Model, flights: [InFlight], timing: Timing) {
  for flight in flights.filter(flight => flight.timing == timing) {
    expected_code = if books.commit(flight.work) { 0 } else { 4 }
    expect finish_writer(flight.process).exit_code == expected_code
  }
}

fn play_round(edit books: Model, round: Round) {
  var flights = round.writers
    .filter(writer => writer.timing != :after_the_barrier)
    .map(writer => launch(books, writer))
  land(edit books, flights, :before_the_close)

  var month = min(books.next_open() + if round.skips_a_month { 1 } else { 0 }, model.last_to_close)
  for clock in [round.clock, present] {
    set_clock(start_of(month_name(clock)))
    if not books.may_close(month, clock) {
      expect run_command("b close {month_name(month)}").exit_code == 1
    }
  }

  if not books.may_close(month, present) { month = books.next_open() }

  closer = start_command("b close {month_name(month)} --grace 8s")
  is_awaited = flights.any(
    flight => flight.timing != :before_the_close
      and flight.work.months.any(touched => touched <= month)
  )
  expect (closer.wait_for_exit(1s) is none) == is_awaited
  if round.is_interrupted { closer.signal(:kill) }
  for writer in round.writers {
    if writer.timing == :after_the_barrier { flights.push(launch(books, writer)) }
  }

  for flight in flights {
    if flight.timing == :killed { flight.process.signal(:kill) }
  }

  land(edit books, flights, :within_grace)
  expect run_command("b close {month_name(month)}").exit_code == 0
  books.close_through(month)
  land(edit books, flights, :after_grace)
  land(edit books, flights, :after_the_barrier)
}

fn expect_totals(books: Model) {
  for month in 1..=7 {
    expect lines_from("report {month_name(month)}") == books.month_report(month)
  }
}

// `sealed` has the months that a close has named.
fn expect_listings(books: Model, sealed: [Int]) {
  var whole_report = List<Text>()
  for month in 1..=7 {
    name = month_name(month)
    if sealed.has(month) or not books.is_empty(month) { whole_report += books.month_report(month) }
    expect lines_from("adjustments {name}") == books.adjustments(month)
    expect lines_from("records {name}") == model.listing(books.items, month)
    if books.at_close.get(month - 1) is some(items) {
      expect lines_from("snapshot {name}") == model.listing(items, month)
    }
  }

  expect lines_from("report") == whole_report + books.reconciliation()
  expect lines_from("records") == model.listing(books.items, none)
  for id in Id.all { expect lines_from("history {id.name}") == books.history(id) }
}

// Runs a scene on empty books and on the model, and then compares every listing. The scene notes
// each month that it closes in the list.
fn with_model(scene: fn(edit Model, edit List<Int>)) {
  with_empty_books(() => {
    set_clock(start_of(month_name(present)))
    var books = Model {}, sealed = List<Int>()
    scene(edit books, edit sealed)
    expect_listings(books, sealed)
  })
}

test "three closes with overlapping work match a plain model" (rounds: [Round; 3]) with scenarios {
  set_time_limit(120s)
  with_model((edit books, edit sealed) => {
    for round in rounds {
      play_round(edit books, round)
      sealed.push(books.at_close.size)
      expect_totals(books)
    }
  })
}

test "a script that hadn't seen an import's change is refused" with scenarios {
  with_first_export(() => {
    slow = start_writer("edit i1 category=shop")
    expect run_command("b import revised.csv") == printed("{revised_counts}\ncommitted #3")
    expect finish_writer(slow) == stopped(4, "line 3: someone else changed record i1 first")
  })
}

// The dry runs show which rows are remembered: with the wrong ones, they count no update.
const import_reads: List<Text> = [
  "b report",
  "b records",
  "b import till.csv --dry-run",
  "b import revised.csv --dry-run",
]

test "whatever fails, an import's records and rows are saved together or not at all"
    with scenarios {
  set_time_limit(120s)
  with_first_export(() => {
    if each(true, false) { expect run_command("b close 2027-01").stdout == closed }
    check_all_or_nothing("b import revised.csv", reads: import_reads, ignored_files: [
      "b/journal", "b/head",
    ])
  })
}

test "an import and another command at once act as if one ran after the other" with scenarios {
  set_time_limit(120s)
  with_first_export(() => {
    write_export("other.csv", "i1,2027-01-10,sale,shop,1,\ni2,2027-02-10,sale,web,9,")
    (other, input) = each(
      ("b run", "begin\nedit i1 amount=7\ncommit"),
      ("b run", "begin\nedit i1 category=shop\ncommit"),
      ("b run", "begin\ndelete i1\ncommit"),
      ("b import other.csv", ""),
      ("b close 2027-01", ""),
    )
    check_concurrent(
      "b import revised.csv",
      other,
      reads: import_reads,
      busy: ["someone else changed record"],
      second_input: input,
    )
  })
}

// Copies one field from `source`.
data Revision { id: Id, field: Field, source: Item }

type Handwork = correct(Revision) | copy_from_the_till(Id) | delete(Id)

// The till and the bookkeeper both change some records, and then the till's export is imported.
data Shift {
  revisions: [Revision; 3],
  handwork: [Handwork; 2],
  closes_a_month: Bool,
  omitted: Id?,
  prefer: Prefer,
}

fn till_with(rows: [Item; 4]) -> Items { Map.of(Id.all, id => (id, rows[Int(id)])) }

fn close_next_month(edit books: Model, edit sealed: List<Int>) {
  month = books.next_open()
  expect run_command("b close {month_name(month)}").exit_code == 0
  books.close_through(month)
  sealed.push(month)
}

fn do_handwork(edit books: Model, till: Items, handwork: Handwork) {
  wanted = match handwork {
    :correct(Revision { id, field, source }) => {
      var item = books.items.get(id) else till[id]
      item.copy_field(field, source)
      Edit { id, item }
    }
    :copy_from_the_till(id) => Edit { id, item: till[id] }
    :delete(id) => Edit { id, item: none }
  }

  work = books.plan([wanted])
  expect books.commit(work) and transact(work.script).exit_code == 0
}

fn expect_import(edit books: Model, rows: Items, prefer: Prefer) {
  text = rows.map((id, row) => "{id.name},{row.fields().join(",")}").join("\n")
  before = saved_files()
  dry_run = import_rows(text, "{prefer.option} --dry-run")
  expect saved_files() == before
  real = import_rows(text, prefer.option)
  match books.import_rows(rows, prefer) {
    :accepted(counts, reply, warnings) => {
      expect dry_run == CommandResult { stdout: "{counts}\nnothing saved\n", stderr: warnings }
      expect real == CommandResult { stdout: "{counts}\n{reply}\n", stderr: warnings }

      // Whatever the model says, each row either has a record now or was mentioned.
      listed = lines_from("records")
      for id, _ in rows {
        expect listed.any(line => line.starts_with("{id.name} "))
          != real.stderr.contains("record {id.name} ")
      }
    }
    :refused(reasons) => {
      expect real == dry_run and real.exit_code == 1 and real.stdout == ""
      expect saved_files() == before
      listed = real.stderr.lines()
      expect listed.size == reasons.size + 1
      for at, reason in reasons { expect listed[at].starts_with(reason) }
    }
  }
}

test "imports between corrections and closes match a plain model" (
  first_rows: [Item; 4],
  shifts: [Shift; 5],
) with scenarios {
  set_time_limit(120s)
  with_model((edit books, edit sealed) => {
    var till = till_with(first_rows)
    for shift in shifts {
      for Revision { id, field, source } in shift.revisions { till[id].copy_field(field, source) }
      for handwork in shift.handwork { do_handwork(edit books, till, handwork) }
      if shift.closes_a_month { close_next_month(edit books, edit sealed) }

      var rows = copy till
      rows.retain((id, _) => shift.omitted != id)
      expect_import(edit books, rows, shift.prefer)
    }
  })
}

test "a script that hadn't seen an undo is refused" with scenarios {
  with_a_mistake(() => {
    slow = start_writer("edit i1 category=shop")
    expect run_command("b undo 2") == printed("committed #3")
    expect finish_writer(slow) == stopped(4, "line 3: someone else changed record i1 first")
  })
}

const undo_reads: List<Text> = ["b report", "b records", "b history i2"]

test "whatever fails, an undo is saved whole or not at all" with scenarios {
  set_time_limit(120s)
  with_a_mistake(() => {
    if each(true, false) { expect run_command("b close 2027-01").stdout == closed }
    check_all_or_nothing("b undo 2", reads: undo_reads, ignored_files: ["b/journal", "b/head"])
  })
}

test "an undo and another command at once act as if one ran after the other" with scenarios {
  set_time_limit(120s)
  with_a_mistake(() => {
    write_export("other.csv", "i1,2027-01-10,sale,shop,1,")
    (other, input) = each(
      ("b undo 2", ""),
      ("b run", "begin\nedit i1 memo=checked\ncommit"),
      ("b import other.csv", ""),
      ("b close 2027-01", ""),
    )
    check_concurrent(
      "b undo 2",
      other,
      reads: undo_reads,
      busy: ["someone else changed record"],
      second_input: input,
    )
  })
}

// How far before the next transaction's number an undo reaches. Some reach past either end.
type Reach = Int where 0 <= it <= 6

// An import, two scripts and perhaps a close are followed by some undos.
data Day {
  edits: [Edit; 2],
  handwork: Handwork,
  revision: Revision,
  prefer: Prefer,
  closes_a_month: Bool,
  undos: [Reach; 3],
}

fn expect_undo(edit books: Model, number: Int) {
  before = saved_files()
  real = run_command("b undo {number}")
  if books.undo(number) is some(reply) {
    expect real == printed(reply)
  } else {
    expect real.exit_code == 1 and real.stdout == "" and real.stderr != ""
  }

  expect real.stdout.starts_with("committed") or saved_files() == before
  expect lines_from("records") == model.listing(books.items, none)
}

test "undos between scripts, imports and closes match a plain model" (
  first_rows: [Item; 4],
  days: [Day; 3],
) with scenarios {
  set_time_limit(120s)
  with_model((edit books, edit sealed) => {
    var till = till_with(first_rows)
    for day in days {
      till[day.revision.id].copy_field(day.revision.field, day.revision.source)
      expect_import(edit books, till, day.prefer)
      work = books.plan(day.edits)
      expect books.commit(work) and transact(work.script).exit_code == 0
      do_handwork(edit books, till, day.handwork)
      if day.closes_a_month { close_next_month(edit books, edit sealed) }

      for reach in day.undos {
        expect_undo(edit books, books.before_commit.size + 1 - reach)
      }
    }
  })
}
