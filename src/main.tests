// These tests run the real main on a simulated machine, as do those in scenes/, which has a file
// for each subject. The ones here are about the program as a whole.
import server/scenarios { main_host, run_command, write_file }
import ./scenes/helpers { stopped, with_books }

// Runs a scene on a simulated machine that has the program, and no books yet.
pub fn with_no_books(scene: fn()) { scenarios.run(main, autostart: false, scene) }

test "mistaken commands, and damaged books" with scenarios {
  with_books(() => {
    expect run_command("b init") == stopped(2, "that folder already has books")
    expect run_command("typo run")
      == stopped(2, "there are no books in that folder (init starts them)")
    expect run_command("b run x") == stopped(2, "\"x\": no such file or folder")
    expect run_command("b run {each("b", "b/head/x")}").exit_code == 2
    expect run_command("b records 2027-13").exit_code == 2
    write_file("b/journal", "")
    expect run_command("b records") == stopped(3, "the books are damaged: the journal is cut short")
  })
}

test "a close of a mistyped folder doesn't make it" with scenarios {
  with_books(() => {
    expect run_command("typo close 2027-01")
      == stopped(2, "there are no books in that folder (init starts them)")
    expect not main_host().run_function(() => io.exists("typo"))
  })
}
