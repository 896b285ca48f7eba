// These tests run the real main on a simulated machine.
import server/scenarios { CommandResult, HostProcess, run_command, start_command, wait, write_file }

const opening = """
  begin
  add s1 2027-01-05 sale bread 100.00 "market stall"
  add s2 2027-01-20 sale cake 40.00
  add e1 2027-01-31 expense rent 60.00
  commit
  """

// Runs a scene on books that have the opening records.
fn with_books(scene: fn()) {
  scenarios.run(main, autostart: false, () => {
    expect run_command("b init") == CommandResult {}
    expect run_command("b run --as owner", input: opening) == printed("committed #1")
    scene()
  })
}

fn printed(text: Str) -> CommandResult { CommandResult { stdout: "{text}\n" } }

fn stopped(exit_code: Int, message: Str) -> CommandResult {
  CommandResult { exit_code, stderr: "monthend: {message}\n" }
}

fn transact(changes: Str) -> CommandResult {
  run_command("b run", input: "begin\n{changes}\ncommit\n")
}

// Starts a transaction, and leaves it in flight.
fn start_writer(changes: Str) -> HostProcess {
  writer = start_command("b run")
  writer.type_text("begin\n{changes}\n")
  wait(1s)
  writer
}

fn finish_writer(writer: HostProcess) -> CommandResult {
  writer.type_text("commit\n")
  writer.close_input()
  outcome(writer)
}

fn outcome(process: HostProcess) -> CommandResult {
  exit_code = process.wait_for_exit(2m) else panic("the command should have ended")
  CommandResult { exit_code, stdout: process.stdout(), stderr: process.stderr() }
}

test "committed records are there for the next run" with scenarios {
  with_books(() => {
    expect transact("edit s2 date=2027-02-01 amount=-4\ndelete e1") == printed("committed #2")
    expect run_command("b records") == printed("""
      id  date        kind  category  amount  memo
      s1  2027-01-05  sale  bread     100.00  market stall
      s2  2027-02-01  sale  cake       -4.00
      """)
    expect run_command("b records 2027-02") == printed("""
      id  date        kind  category  amount  memo
      s2  2027-02-01  sale  cake       -4.00
      """)
  })
}

test "a transaction that doesn't commit leaves nothing" with scenarios {
  with_books(() => {
    before = run_command("b records")
    expect run_command("b run", input: "begin\ndelete s1\nrollback") == printed("rolled back")
    expect run_command("b run", input: "begin\ndelete s1\n")
      == stopped(1, "the script ended without a commit")
    expect transact("delete s1\ndelete s9") == stopped(1, "line 3: there's no record s9")
    expect transact("delete s1\nedit s2 kind=gift")
      == stopped(1, "line 3: expected sale or expense")
    expect transact("add s1 2027-01-01 sale tea 1")
      == stopped(1, "line 2: there's already a record s1")
    expect transact("delete s1\nbegin") == stopped(1, "line 3: a transaction has already begun")
    expect run_command("b run", input: each("delete s1", "commit", "rollback"))
      == stopped(1, "line 1: there's no transaction, so write begin first")
    expect transact("") == printed("nothing to commit")
    expect run_command("b records") == before
  })
}

test "of two edits to one record, the second to commit is refused whole" with scenarios {
  with_books(() => {
    slow = start_writer("edit s1 amount=1\ndelete s2")
    expect transact("edit s1 amount=2") == printed("committed #2")
    after_first = run_command("b records")
    expect finish_writer(slow) == stopped(4, "line 4: someone else changed record s1 first")
    expect run_command("b records") == after_first
  })
}

test "a transaction sees what others commit, and doesn't hold them up" with scenarios {
  with_books(() => {
    slow = start_writer("delete s2")
    expect transact("add s3 2027-01-06 sale tea 2") == printed("committed #2")
    slow.type_text("edit s3 amount=3\n")
    expect finish_writer(slow) == printed("committed #3")
  })
}

test "mistaken commands, and damaged books" with scenarios {
  with_books(() => {
    expect run_command("b init") == stopped(2, "that folder already has books")
    expect run_command("typo run")
      == stopped(2, "there are no books in that folder (init starts them)")
    expect run_command("b run x") == stopped(2, "\"x\": no such file or folder")
    expect run_command("b records 2027-13").exit_code == 2
    write_file("b/journal", "")
    expect run_command("b records") == stopped(3, "the books are damaged: the journal is cut short")
  })
}
