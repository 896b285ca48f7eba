// Commands wait in line for their turns: nobody starves, a close overtakes nobody, and a suspended
// command costs the others little.
import io
import sim
import server/scenarios {
  HostProcess, main_host, read_file, run_command, set_disk_fault, start_command, wait, write_file,
}
import ./helpers {
  closed, column, finish_writer, lines_from, outcome, printed, start_close, start_writer, transact,
  with_books, write_export,
}

// As on a real disk, the syncs take nearly all of the time.
fn slow_the_disk(sync_time: Duration) {
  sim.set_max_delay(0ms)
  set_disk_fault(:slow(sync_time))
}

// Starts to commit February's sales one at a time, with no break between them.
fn start_busy_script(name: Str) -> HostProcess {
  sales = List.filled_by(500, n => "begin\nadd {name}{n} 2027-02-10 sale web 1\ncommit\n")
  write_file(name, sales.join(""))
  start_command("b run {name}")
}

test "a busy script doesn't use up another writer's grace period" with scenarios {
  with_books(() => {
    bookkeeper = start_writer("edit s1 amount=110")
    closer = start_close("10s")
    slow_the_disk(30ms)
    busy = start_busy_script("web")
    wait(1s)
    reply = finish_writer(bookkeeper)
    expect reply.stdout.starts_with("committed") and not reply.stdout.contains("adjustments")
    expect outcome(closer).stdout == closed and busy.exit_code() is none
  })
}

type Scripts = Int where 1 <= it <= 3

type Milliseconds = Int where 5 <= it <= 400

test "a writer or a close gets its turns, however busy the scripts are" (
  count: Scripts,
  sync_time: Milliseconds,
  head_start: Milliseconds,
  is_close: Bool,
) with scenarios {
  set_time_limit(120s)
  with_books(() => {
    slow_the_disk(Duration.from_ms(sync_time))
    scripts = List.filled_by(count, n => start_busy_script("web{n}-"))
    wait(Duration.from_ms(head_start))
    committed = scripts.sum(script => script.stdout().lines().size)
    reply = if is_close { run_command("b close 2027-01") } else { transact("delete s1") }
    expect reply.exit_code == 0

    // Each script may go once ahead of each of its turns.
    overtaken_by = scripts.sum(script => script.stdout().lines().size) - committed
    expect overtaken_by <= 3 * count
  })
}

// Runs a scene while the turn to write is taken, as it is by a large import.
fn while_busy<T: Owned>(scene: fn() -> T) -> T {
  main_host().run_function(() => {
    _turn = io.lock("b/")
    scene()
  })
}

// Sends a whole transaction, without waiting for the reply.
fn send(changes: Str) -> HostProcess {
  start_command("b run", piped_input: "begin\n{changes}\ncommit\n")
}

test "a close doesn't overtake three sales that were waiting before it" with scenarios {
  with_books(() => {
    (sellers, closer) = while_busy(() => {
      sellers = ["a", "b", "c"].map(id => send("add {id} 2027-01-30 sale web 100"))
      wait(500ms)
      closer = start_command("b close 2027-01 --grace 1h")
      wait(Duration.from_ms(each(300, 700, 1100, 1500, 1900)))
      (sellers, closer)
    })

    expect outcome(closer).stdout == closed
    expect sellers.all(seller => outcome(seller).exit_code == 0)
    expect column(run_command("b report 2027-01").stdout, :booked).get("web") == "300.00"
  })
}

// The ways in which a transaction can come to change January.
type Route = script | later_month_first | pause_between_months | import_file | undo

data Arrival { route: Route, gap: Milliseconds }

// Starts a transaction that adds the sale `id` to January, or undoes the deletion `number`.
fn start_sale(route: Route, id: Str, number: Int) -> HostProcess {
  (january, february) = ("add {id} 2027-01-30 sale web 1", "add f-{id} 2027-02-01 sale web 1")
  match route {
    :script => send(january)
    :later_month_first => send("{february}\n{january}")
    :pause_between_months => send("{february}\npause 3s\n{january}")
    :import_file => {
      write_export("{id}.csv", "{id},2027-01-30,sale,web,1,")
      start_command("b import {id}.csv")
    }
    :undo => start_command("b undo {number}")
  }
}

// Returns the number of a transaction whose undo would add the sale `id`, if the route needs one.
fn prepare_sale(route: Route, id: Str) -> Int {
  if route != :undo { return 0 }
  expect transact("add {id} 2027-01-30 sale web 1").exit_code == 0
  reply = transact("delete {id}").stdout
  reply.trim().trim_prefix("committed #").to_int() else panic("the deletion was committed")
}

test "a month has all that was waiting before its close started, and nothing from after its barrier" (
  early: [Arrival; 4],
  late: Route,
  has_busy_script: Bool,
  sync_time: Milliseconds,
  still_busy_for: Milliseconds,
  ends_at_once: Bool,
) with scenarios {
  set_time_limit(120s)
  with_books(() => {
    numbers = List.filled_by(early.size, at => prepare_sale(early[at].route, "w{at}"))
    late_number = prepare_sale(late, "late")
    slow_the_disk(Duration.from_ms(sync_time))
    (writers, closer) = while_busy(() => {
      if has_busy_script { _ = start_busy_script("web") }
      writers = List.filled_by(early.size, at => {
        wait(Duration.from_ms(early[at].gap))
        start_sale(early[at].route, "w{at}", numbers[at])
      })

      wait(1s)  // They've all opened the books by then.
      closer = start_command("b close 2027-01 --grace 1h")

      // After 2ms, the close has run its first instructions, but is still opening the books.
      wait(if ends_at_once { 2ms } else { Duration.from_ms(5 * still_busy_for) })
      (writers, closer)
    })

    while read_file("b/journal") is some(saved) and not saved.contains("barrier") { wait(50ms) }
    expect outcome(start_sale(late, "late", late_number)).stdout.contains("with adjustments")
    expect outcome(closer).stdout == closed
    expect writers.all(writer => outcome(writer).exit_code == 0)
    expect lines_from("snapshot 2027-01").map(line => line[..2]).sorted()
      == ["e1", "s1", "s2", "w0", "w1", "w2", "w3"]
  })
}

test "a close doesn't wait for a later month's transaction that wasn't waiting when it started"
    with scenarios {
  with_books(() => {
    before = start_writer("add f1 2027-02-01 sale tea 1")
    early = start_writer("edit s1 amount=110")
    (closer, resumed) = (start_close("1m"), start_close("1m"))
    after = start_writer("add f2 2027-02-02 sale tea 2")
    expect finish_writer(early) == printed("committed #2")
    expect closer.wait_for_exit(1s) == 0 and resumed.wait_for_exit(1s) == 0
    expect finish_writer(before) == printed("committed #3")
    expect finish_writer(after) == printed("committed #4")
  })
}

// Returns how long it takes to commit this many of March's sales, one at a time.
fn time_sales(name: Str, count: Size) -> Duration {
  sales = List.filled_by(count, n => "begin\nadd {name}{n} 2027-03-10 sale web 1\ncommit\n")
  began = Clock.monotonic()
  expect run_command("b run", input: sales.join("")).exit_code == 0
  Clock.monotonic() - began
}

test "a script that's suspended while it waits doesn't make another crawl" with scenarios {
  with_books(() => {
    suspended = while_busy(() => {
      writer = send("add z 2027-01-30 sale web 1")
      wait(500ms)
      writer.signal(:stop)
      writer
    })

    expect time_sales("m", 5) < 4s
    suspended.signal(:cont)
    expect outcome(suspended) == printed("committed #7")
  })
}

// With no route, it's a close.
data Waiter { route: Route?, gap: Milliseconds, is_suspended: Bool }

test "a command that's suspended while it waits costs a few seconds in all, and can be resumed" (
  waiters: [Waiter; 3],
  closes_first: Bool,
  sync_time: Milliseconds,
) with scenarios {
  set_time_limit(120s)
  with_books(() => {
    numbers = List.filled_by(3, at => prepare_sale(waiters[at].route else :script, "w{at}"))
    slow_the_disk(1ms)
    commands = while_busy(() => List.filled_by(3, at => {
      command = if waiters[at].route is some(route) {
        start_sale(route, "w{at}", numbers[at])
      } else {
        start_command("b close 2027-01 --grace 1h")
      }

      wait(100ms + Duration.from_ms(waiters[at].gap))
      if waiters[at].is_suspended { command.signal(:stop) }
      command
    }))

    allowed = 1s + 3s * waiters.count(waiter => waiter.is_suspended)
    if closes_first {
      pause = if waiters.any(waiter => waiter.route == :pause_between_months) { 3s } else { 0s }
      expect start_command("b close 2027-01 --grace 1h").wait_for_exit(allowed + pause) == 0
    }

    expect time_sales("m", 12) < allowed

    slow_the_disk(Duration.from_ms(sync_time))
    busy = start_busy_script("web")
    wait(1s)
    for command in commands { command.signal(:cont) }
    expect commands.all(command => outcome(command).exit_code == 0)
    expect busy.exit_code() is none
  })
}
