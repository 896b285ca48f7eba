import system { FakeDisk }
import tasks

with Fs, Disk, FileInfo, FileControl = FakeDisk.new()

fn stand_in_line() -> Place { join_line("books") else panic("nobody else is joining") }

test "a run that's suspended in line neither blocks the others nor lets them overlap" {
  _suspended = stand_in_line()
  began = Clock.monotonic()
  waits = tasks
    .map_index(2, _ => {
      _turn = wait_for_turn("books")
      waited = Clock.monotonic() - began
      _ = tasks.sleep(5s)
      waited
    })
    .sorted()
  expect waits[0] < 2s and 5s <= waits[1] - waits[0] < 7s
}

test "runs that died in line cost no time, and leave nothing behind" {
  for _ in 0..3 { _ = stand_in_line() }
  began = Clock.monotonic()
  _turn = wait_for_turn("books")
  expect Clock.monotonic() - began < check_interval
  expect io.list_names("books/holds/line") == []
}

test "runs get their turns in the order that they came, however long each one takes" {
  io.make_folders("books")
  length = each(20ms, 1s, 5s)
  starts = tasks.map_index(12, at => {
    _ = tasks.sleep(10ms * at)
    _turn = wait_for_turn("books")
    began = Clock.monotonic()
    _ = tasks.sleep(length)
    began
  })

  for at in 1..12 {
    expect length <= starts[at] - starts[at - 1] < length + check_interval
  }
}
