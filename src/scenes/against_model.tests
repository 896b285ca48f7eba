// Drawn work is done on the books and on the plain model in model.tests, and they have to agree.
import server/scenarios { CommandResult, HostProcess, run_command, start_command }
import ../model { Edit, Field, Id, Item, Items, Model, Month, Prefer, Work, month_name }
import ./helpers {
  finish_writer, import_rows, lines_from, printed, saved_files, set_clock, start_of, start_writer,
  transact, with_empty_books,
}

// All the work is done in the model's last month. A round's `clock` is only for a refused close.
const present: Month = 7

fn expect_totals(books: Model) {
  for month in 1..=7 {
    expect lines_from("report {month_name(month)}") == books.month_report(month)
  }
}

// `sealed` has the months that a close has named.
fn expect_listings(books: Model, sealed: [Int]) {
  var whole_report = List<Text>()
  for month in 1..=7 {
    name = month_name(month)
    if sealed.has(month) or not books.is_empty(month) { whole_report += books.month_report(month) }
    expect lines_from("adjustments {name}") == books.adjustments(month)
    expect lines_from("records {name}") == model.listing(books.items, month)
    if books.at_close.get(month - 1) is some(items) {
      expect lines_from("snapshot {name}") == model.listing(items, month)
    }
  }

  expect lines_from("report") == whole_report + books.reconciliation()
  expect lines_from("records") == model.listing(books.items, none)
  for id in Id.all { expect lines_from("history {id.name}") == books.history(id) }
}

// Runs a scene on empty books and on the model, and then compares every listing. The scene notes
// each month that it closes in the list.
fn with_model(scene: fn(edit Model, edit List<Int>)) {
  with_empty_books(() => {
    set_clock(start_of(month_name(present)))
    var books = Model {}, sealed = List<Int>()
    scene(edit books, edit sealed)
    expect_listings(books, sealed)
  })
}

fn close_next_month(edit books: Model, edit sealed: List<Int>) {
  month = books.next_open()
  expect run_command("b close {month_name(month)}").exit_code == 0
  books.close_through(month)
  sealed.push(month)
}

// Closes

type Timing = before_the_close | within_grace | after_grace | after_the_barrier | killed

data Writer { timing: Timing, edits: [Edit; 2] }

data Round { writers: [Writer; 3], is_interrupted: Bool, skips_a_month: Bool, clock: Month }

data InFlight { timing: Timing, work: Work, process: HostProcess }

fn launch(books: Model, writer: Writer) -> InFlight {
  work = books.plan(writer.edits)
  InFlight { timing: writer.timing, work, process: start_writer(work.script) }
}

fn land(edit books: Model, flights: [InFlight], timing: Timing) {
  for flight in flights.filter(flight => flight.timing == timing) {
    expected_code = if books.commit(flight.work) { 0 } else { 4 }
    expect finish_writer(flight.process).exit_code == expected_code
  }
}

fn play_round(edit books: Model, round: Round) {
  var flights = round.writers
    .filter(writer => writer.timing != :after_the_barrier)
    .map(writer => launch(books, writer))
  land(edit books, flights, :before_the_close)

  var month = min(books.next_open() + if round.skips_a_month { 1 } else { 0 }, model.last_to_close)
  for clock in [round.clock, present] {
    set_clock(start_of(month_name(clock)))
    if not books.may_close(month, clock) {
      expect run_command("b close {month_name(month)}").exit_code == 1
    }
  }

  if not books.may_close(month, present) { month = books.next_open() }

  closer = start_command("b close {month_name(month)} --grace 8s")
  is_awaited = flights.any(
    flight => flight.timing != :before_the_close
      and flight.work.months.any(touched => touched <= month)
  )
  expect (closer.wait_for_exit(1s) is none) == is_awaited
  if round.is_interrupted { closer.signal(:kill) }
  for writer in round.writers {
    if writer.timing == :after_the_barrier { flights.push(launch(books, writer)) }
  }

  for flight in flights {
    if flight.timing == :killed { flight.process.signal(:kill) }
  }

  land(edit books, flights, :within_grace)
  expect run_command("b close {month_name(month)}").exit_code == 0
  books.close_through(month)
  land(edit books, flights, :after_grace)
  land(edit books, flights, :after_the_barrier)
}

test "three closes with overlapping work match a plain model" (rounds: [Round; 3]) with scenarios {
  set_time_limit(120s)
  with_model((edit books, edit sealed) => {
    for round in rounds {
      play_round(edit books, round)
      sealed.push(books.at_close.size)
      expect_totals(books)
    }
  })
}

// Imports

// Copies one field from `source`.
data Revision { id: Id, field: Field, source: Item }

type Handwork = correct(Revision) | copy_from_the_till(Id) | delete(Id)

// The till and the bookkeeper both change some records, and then the till's export is imported.
data Shift {
  revisions: [Revision; 3],
  handwork: [Handwork; 2],
  closes_a_month: Bool,
  omitted: Id?,
  prefer: Prefer,
}

fn till_with(rows: [Item; 4]) -> Items { Map.of(Id.all, id => (id, rows[Int(id)])) }

fn do_handwork(edit books: Model, till: Items, handwork: Handwork) {
  wanted = match handwork {
    :correct(Revision { id, field, source }) => {
      var item = books.items.get(id) else till[id]
      item.copy_field(field, source)
      Edit { id, item }
    }
    :copy_from_the_till(id) => Edit { id, item: till[id] }
    :delete(id) => Edit { id, item: none }
  }

  work = books.plan([wanted])
  expect books.commit(work) and transact(work.script).exit_code == 0
}

fn expect_import(edit books: Model, rows: Items, prefer: Prefer) {
  text = rows.map((id, row) => "{id.name},{row.fields().join(",")}").join("\n")
  before = saved_files()
  dry_run = import_rows(text, "{prefer.option} --dry-run")
  expect saved_files() == before
  real = import_rows(text, prefer.option)
  match books.import_rows(rows, prefer) {
    :accepted(counts, reply, warnings) => {
      expect dry_run == CommandResult { stdout: "{counts}\nnothing saved\n", stderr: warnings }
      expect real == CommandResult { stdout: "{counts}\n{reply}\n", stderr: warnings }

      // Whatever the model says, each row either has a record now or was mentioned.
      listed = lines_from("records")
      for id, _ in rows {
        expect listed.any(line => line.starts_with("{id.name} "))
          != real.stderr.contains("record {id.name} ")
      }
    }
    :refused(reasons) => {
      expect real == dry_run and real.exit_code == 1 and real.stdout == ""
      expect saved_files() == before
      listed = real.stderr.lines()
      expect listed.size == reasons.size + 1
      for at, reason in reasons { expect listed[at].starts_with(reason) }
    }
  }
}

test "imports between corrections and closes match a plain model" (
  first_rows: [Item; 4],
  shifts: [Shift; 5],
) with scenarios {
  set_time_limit(120s)
  with_model((edit books, edit sealed) => {
    var till = till_with(first_rows)
    for shift in shifts {
      for Revision { id, field, source } in shift.revisions { till[id].copy_field(field, source) }
      for handwork in shift.handwork { do_handwork(edit books, till, handwork) }
      if shift.closes_a_month { close_next_month(edit books, edit sealed) }

      var rows = copy till
      rows.retain((id, _) => shift.omitted != id)
      expect_import(edit books, rows, shift.prefer)
    }
  })
}

// Undos

// How far before the next transaction's number an undo reaches. Some reach past either end.
type Reach = Int where 0 <= it <= 6

// An import, two scripts and perhaps a close are followed by some undos.
data Day {
  edits: [Edit; 2],
  handwork: Handwork,
  revision: Revision,
  prefer: Prefer,
  closes_a_month: Bool,
  undos: [Reach; 3],
}

fn expect_undo(edit books: Model, number: Int) {
  before = saved_files()
  real = run_command("b undo {number}")
  if books.undo(number) is some(reply) {
    expect real == printed(reply)
  } else {
    expect real.exit_code == 1 and real.stdout == "" and real.stderr != ""
  }

  expect real.stdout.starts_with("committed") or saved_files() == before
  expect lines_from("records") == model.listing(books.items, none)
}

test "undos between scripts, imports and closes match a plain model" (
  first_rows: [Item; 4],
  days: [Day; 3],
) with scenarios {
  set_time_limit(120s)
  with_model((edit books, edit sealed) => {
    var till = till_with(first_rows)
    for day in days {
      till[day.revision.id].copy_field(day.revision.field, day.revision.source)
      expect_import(edit books, till, day.prefer)
      work = books.plan(day.edits)
      expect books.commit(work) and transact(work.script).exit_code == 0
      do_handwork(edit books, till, day.handwork)
      if day.closes_a_month { close_next_month(edit books, edit sealed) }

      for reach in day.undos {
        expect_undo(edit books, books.before_commit.size + 1 - reach)
      }
    }
  })
}
