// The steps that several files of scenes share. A scene runs the real main on a simulated machine,
// with its books in the folder b.
import time
import server/scenarios {
  CommandResult, HostProcess, move_clock, read_file, run_command, start_command, wait, write_file,
}
import ../main { with_no_books }

// Books to start from

// Runs a scene on new books in the folder b.
pub fn with_empty_books(scene: fn()) {
  with_no_books(() => {
    expect run_command("b init") == CommandResult {}
    scene()
  })
}

const opening = """
  begin
  add s1 2027-01-05 sale bread 100.00 "market stall"
  add s2 2027-01-20 sale cake 40.00
  add e1 2027-01-31 expense rent 60.00
  commit
  """

// Runs a scene on books that have the opening records.
pub fn with_books(scene: fn()) {
  with_empty_books(() => {
    expect run_command("b run --as owner", input: opening) == printed("committed #1")
    scene()
  })
}

pub const correction = "begin\nedit s1 amount=110\nedit e1 date=2027-02-01\ncommit\n"

pub const first_export = "i1,2027-01-10,sale,web,1,\ni2,2027-02-10,sale,web,2,"

pub const revised_export =
  "i1,2027-01-10,sale,web,5,\ni2,2027-02-10,sale,web,2,\ni3,2027-02-11,sale,web,3,"

pub const revised_counts = "1 added, 1 updated, 1 unchanged"

// Runs a scene on books that have the first export. The revised one is in revised.csv.
pub fn with_first_export(scene: fn()) {
  with_books(() => {
    expect import_rows(first_export) == printed("2 added, 0 updated, 0 unchanged\ncommitted #2")
    write_export("revised.csv", revised_export)
    scene()
  })
}

// Runs a scene on books whose transaction #2 changed i1 in January, and i2 and i3 in February.
pub fn with_a_mistake(scene: fn()) {
  with_empty_books(() => {
    expect import_rows("{first_export}\ns1,2027-01-05,sale,bread,100,").exit_code == 0
    expect transact("edit i1 amount=10\ndelete i2\nadd i3 2027-02-11 sale web 3")
      == printed("committed #2")
    scene()
  })
}

// Running commands

pub fn transact(changes: Str) -> CommandResult {
  run_command("b run", input: "begin\n{changes}\ncommit\n")
}

// Starts a transaction, and leaves it in flight.
pub fn start_writer(changes: Str) -> HostProcess {
  writer = start_command("b run")
  writer.type_text("begin\n{changes}\n")
  wait(1s)
  writer
}

pub fn finish_writer(writer: HostProcess) -> CommandResult {
  writer.type_text("commit\n")
  writer.close_input()
  outcome(writer)
}

pub fn outcome(process: HostProcess) -> CommandResult {
  exit_code = process.wait_for_exit(2m) else panic("the command should have ended")
  CommandResult { exit_code, stdout: process.stdout(), stderr: process.stderr() }
}

// Starts to close January, and returns once the close is waiting for someone.
pub fn start_close(grace: Str) -> HostProcess {
  closer = start_command("b close 2027-01 --grace {grace}")
  wait(1s)
  expect closer.exit_code() is none
  expect closer.stderr().starts_with("waiting for transactions in flight, until ")
  closer
}

// Closes January, and then corrects an amount, a category and a date in it.
pub fn close_and_correct() {
  expect run_command("b close 2027-01").stdout == closed
  corrections = "begin\nedit s1 amount=110\nedit s2 category=bread\nedit e1 date=2027-02-01\ncommit"
  expect run_command("b run --as bookkeeper", input: corrections) == adjusted(2)
}

pub fn write_export(name: Str, rows: Str) {
  write_file(name, "id,date,kind,category,amount,memo\n{rows}\n")
}

pub fn import_rows(rows: Str, options: Str = "") -> CommandResult {
  write_export("till.csv", rows)
  run_command("b import till.csv {options}")
}

// What commands answer

pub fn printed(text: Str) -> CommandResult { CommandResult { stdout: "{text}\n" } }

pub fn stopped(exit_code: Int, message: Str) -> CommandResult {
  CommandResult { exit_code, stderr: "monthend: {message}\n" }
}

pub const closed = "2027-01 is closed\n"

pub const closed_on_stragglers =
  "{closed}transactions that outlasted the grace period fall after the close\n"

pub fn adjusted(number: Int) -> CommandResult {
  printed("committed #{number}, with adjustments in 2027-02")
}

pub fn warned(text: Str, warnings: Str) -> CommandResult {
  CommandResult { ..printed(text), stderr: "{warnings}\n" }
}

pub fn clashed(reasons: Str) -> CommandResult {
  advice = "monthend: nothing was imported (--prefer books or --prefer file settles clashes)"
  CommandResult { exit_code: 1, stderr: "{reasons}\n{advice}\n" }
}

pub fn overtaken(reasons: Str) -> CommandResult {
  summary = "monthend: nothing was undone, since later changes would be lost"
  CommandResult { exit_code: 1, stderr: "{reasons}\n{summary}\n" }
}

// Reading the books

pub fn saved_files() -> (Text?, Text?) { (read_file("b/head"), read_file("b/journal")) }

// Returns what a command prints, with single spaces, and without column titles or who wrote when.
pub fn lines_from(command: Str) -> List<Text> {
  shown = run_command("b {command}")
  expect shown.exit_code == 0
  shown.stdout.lines()
    .map(line => line.words().list().join(" ").replace(" {time.date(Clock.now())} unnamed", ""))
    .filter(
      line => not line.is_empty()
        and not ["recorded ", "with ", "id ", "# "].any(title => line.starts_with(title))
    )
}

pub table Column | from_end: Int {
  booked         | 3
  corrected      | 1
}

// Reads one column of a month's report, without its zeros.
pub fn column(month_report: Str, wanted: Column) -> Map<Text, Text> {
  var cells = Map<Text, Text>()
  for line in month_report.lines()[2..] {
    words = line.words().list()
    cell = words[words.size - wanted.from_end]
    if cell != "0.00" { cells[words[0]] = cell }
  }

  cells
}

// The dry runs show which rows are remembered: with the wrong ones, they count no update.
pub const import_reads: List<Text> = [
  "b report",
  "b records",
  "b import till.csv --dry-run",
  "b import revised.csv --dry-run",
]

pub const undo_reads: List<Text> = ["b report", "b records", "b history i2"]

// The clock

pub fn set_clock(to: Moment) { move_clock(to - Clock.now()) }

pub fn start_of(month: Str) -> Moment {
  time.parse("{month}-01T00:00:00Z") else panic("a test's month is valid")
}
