// The command that drives the store.
import cli
import io
import system
import time { YearMonth }
import ./books { Books, Refusal }
import ./drafts { Misfit }
import ./exports
import ./fields { BadValue }
import ./holds
import ./importer { ImportOptions, Rejection }
import ./journal { Trouble }
import ./listings
import ./records { Name }
import ./replies { commit_reply }
import ./report
import ./script { Mistake }
import ./session { Misstep, Session }
import ./store { Grace, Store }
import ./turns
import ./undos { Obstacle }

// Every write to the books goes through `Store.record`, which checks it.
claim never uses journal.Journal.append except [Store.record]

// Every turn comes from `Store.take_turn`, which catches up with the other runs.
claim never uses turns.wait_for_turn except [Store.take_turn]

// The month to hold is chosen after getting the turn, so no barrier can be missed.
claim before holds.acquire(_, month) inside Store.stage, Store.import_rows, Store.undo {
  Store.take_turn returned _
    and after Store.take_turn(_) returned _ {
      any Books.month_to_hold(_, _) returned held { held == month }
    }
}

// No close starts before its month has begun, at 00:00 UTC on its first day.
claim before Store.record(opened, event, _) {
  if event is :barrier(barrier) and opened.books.barrier?.month != barrier.month {
    last Clock.now returned now and time.date(now).year_month() >= barrier.month
  }
}

// A month is sealed only once nobody holds it, or its deadline has passed.
claim before Store.record(opened, event, _) {
  if event is :seal(seal) {
    opened.books.barrier is some(barrier)
      and barrier.month == seal.month
      and ((last holds.any_through(_, month) returned false and month == barrier.month)
        or (last Clock.now returned now and now >= barrier.deadline))
  }
}

// Keeps a shop's sales and expenses in the folder BOOKS, and closes a month while others are still
// editing it.
data Options { folder: cli.File, command: Command }

type Command =
  | init  // start new books
  | run(script: cli.File?, AuthorOption)  // run a script's transactions, or standard input's
  | import_file(file: cli.File, ImportOptions)  // import the till's CSV export
  | undo(number: WholeNumber, AuthorOption)  // take back a transaction
  | close(month: YearMonth, CloseOptions)  // close a month, or resume an interrupted close
  | report(month: YearMonth?)  // show totals, as closed and as corrected
  | records(month: YearMonth?)  // list the records, as corrected
  | snapshot(month: YearMonth)  // list a closed month's records, as closed
  | adjustments(month: YearMonth?)  // list the adjustments booked in a month, or made to it
  | history(id: Name)  // list every change to a record

// It's kept as text, since one that's too large for an Int is still a number.
type WholeNumber = Text where is_whole_number(it), "must be a whole number"

fn is_whole_number(text: Str) -> Bool {
  _ = text.parse_int() catch e { return e is not :malformed }
  true
}

data AuthorOption {
  author: Name = "unnamed",  // who is making these changes
}

data CloseOptions {
  grace: Grace?,  // how long transactions already touching the month may take (30s)
}

Options is cli.Cli { folder as "BOOKS", command as "COMMAND" }
Command is cli.Cli { import_file as "import" }
AuthorOption is cli.Cli { author as "--as NAME" }

table Failure | exit_code: u8 {
  refused     | 1
  bad_usage   | 2
  storage     | 3
  conflict    | 4
}

data Stop { failure: Failure, message: Text }

fn print(text: Str) {
  io.write_stdout(text) catch e {
    fail Stop { failure: :storage, message: "output was lost: {e}" }
  }
}

// A command mustn't succeed if its warnings were lost.
fn warn(text: Str) {
  if not text.is_empty() and Stderr.write(text) is :failed(_) {
    fail Stop { failure: :storage, message: "a warning was lost" }
  }
}

// Runs some work on the store, and puts any failure into words.
fn explained<T>(
  work: fn() -> T fails Stop | Mistake | BadValue | Misstep | Misfit | Refusal | Trouble | io.Error,
) -> T {
  work() catch e {
    fail match e {
      Stop(stop) => stop
      Mistake(mistake) => Stop { failure: :refused, message: mistake.message }
      BadValue(bad) => Stop { failure: :refused, message: bad.message }
      Misstep(misstep) => Stop { failure: :refused, message: misstep.message }
      Misfit(misfit) => Stop { failure: :refused, message: "{misfit}" }
      Refusal(refusal) => Stop {
        failure: if refusal is :conflict(_) { :conflict } else { :refused },
        message: "{refusal}",
      }
      Trouble(trouble) => Stop {
        failure: if trouble is :no_books | :already_exists { :bad_usage } else { :storage },
        message: "{trouble}",
      }
      io.Error(cause) => Stop { failure: :storage, message: "{cause}" }
    }
  }
}

fn unreadable_input(cause: io.Error) -> Stop {
  is_misnamed = cause.reason is :missing | :denied | :invalid | :is_folder | :not_folder | :not_file
  Stop { failure: if is_misnamed { :bad_usage } else { :storage }, message: "{cause}" }
}

fn run_script(folder: Path, script: Path?, author: Name) {
  var input = io.reader_or_stdin(script) catch e { fail unreadable_input(e) }
  var session = Session.new(Store.open(folder), author)
  loop {
    line = (input.read_line() catch e { fail unreadable_input(e) }) else break
    reply = explained(() => session.run_line(line)) catch stop {
      fail Stop { ..stop, message: "line {session.line_number}: {stop.message}" }
    }

    if reply is some(text) { print("{text}\n") }
  }

  session.finish()
}

fn import_file(folder: Path, file: Path, options: ImportOptions) {
  contents = io.reader(file).read_all() catch e { fail unreadable_input(e) }
  export = exports.parse(contents)
  var opened = Store.open(folder)
  reply = importer.run(edit opened, export, options) catch Rejection { reasons, summary } {
    io.print_error(reasons)
    fail Stop { failure: :refused, message: summary }
  }

  warn(reply.warnings(export))
  print(reply.text)
}

fn undo(folder: Path, given: WholeNumber, author: Name) {
  var opened = Store.open(folder)
  unknown = Stop { failure: :refused, message: "there's no transaction #{given}" }
  number = opened.undo(given.to_int() else fail unknown, author) catch Obstacle(obstacle) {
    :later_work(ids) = obstacle else fail unknown
    io.print_error(undos.last_changes(opened.books, ids).join("\n"))
    fail Stop {
      failure: :refused,
      message: "nothing was undone, since later changes would be lost",
    }
  }

  print("{commit_reply(opened.books, number)}\n")
}

fn close(folder: Path, month: YearMonth, grace: Grace?) {
  var opened = Store.open_to_close(folder, month, grace), has_told = false
  opened.finish_close(month, deadline => {
    if not has_told {
      io.print_error("waiting for transactions in flight, until {deadline} at most")
    }

    has_told = true
  })

  print("{month} is closed\n")
  if opened.books.seals.any(seal => seal.month == month and seal.has_stragglers) {
    print("transactions that outlasted the grace period fall after the close\n")
  }
}

fn print_snapshot(books: Books, month: YearMonth) {
  if not books.ledger.is_closed(month) {
    fail Stop { failure: :refused, message: "{month} isn't closed" }
  }

  print(listings.sealed_records(books, month))
}

fn run(folder: Path, command: Command) {
  match command {
    :init => store.create(folder)
    :run(script, options) => run_script(folder, script?.path(), options.author)
    :import_file(file, options) => import_file(folder, file.path(), options)
    :undo(number, options) => undo(folder, number, options.author)
    :close(month, options) => close(folder, month, options.grace)
    :report(some(month)) => print(report.one_month(Store.open(folder).books, month))
    :report(none) => print(report.all_months(Store.open(folder).books))
    :records(month) => print(listings.current_records(Store.open(folder).books, month))
    :snapshot(month) => print_snapshot(Store.open(folder).books, month)
    :adjustments(month) => print(listings.adjustments(Store.open(folder).books, month))
    :history(id) => print(listings.history(Store.open(folder).books, id))
  }
}

fn main() -> u8 {
  options = cli.read<Options>("monthend") catch e { return cli.report(e) }
  explained(() => run(options.folder.path(), options.command)) catch stop {
    return io.report(stop.failure.exit_code, "monthend: {system.unquoted_line(stop.message)}")
  }

  0
}
