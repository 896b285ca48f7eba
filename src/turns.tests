import system { FakeDisk }
import tasks

with Fs, Disk, FileInfo, FileControl = FakeDisk.new()

fn stand_in_line() -> Place { join_line("books") else panic("nobody else is joining") }

test "a run that's suspended in line neither blocks the others nor lets them overlap" {
  _suspended = stand_in_line()
  began = Clock.monotonic()
  waits = tasks
    .map_index(2, _ => {
      _turn = wait_for_turn("books")
      waited = Clock.monotonic() - began
      _ = tasks.sleep(5s)
      waited
    })
    .sorted()
  expect waits[0] < 2s and 5s <= waits[1] - waits[0] < 7s
}

test "runs that died in line cost no time, and leave nothing behind" {
  for _ in 0..3 { _ = stand_in_line() }
  began = Clock.monotonic()
  _turn = wait_for_turn("books")
  expect Clock.monotonic() - began < check_interval
  expect io.list_names("books/holds/line") == []
}

test "runs get their turns in the order that they came, however long a turn takes" {
  io.make_folders("books")
  long = each(200ms, 2 * patience)
  starts = tasks.map_index(12, at => {
    _ = tasks.sleep(10ms * at)
    _turn = wait_for_turn("books")
    began = Clock.monotonic()
    _ = tasks.sleep(if at == 0 { long } else { 20ms })
    began
  })

  expect starts.is_sorted() and long <= starts[11] - starts[0] < long + 500ms
}
