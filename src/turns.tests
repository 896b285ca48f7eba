import system { FakeDisk }
import tasks

with Fs, Disk, FileInfo, FileControl = FakeDisk.new()

test "a run that's suspended in line neither blocks the others nor lets them overlap" {
  io.make_folders("books/holds/next")
  _suspended = io.lock("books/holds/next/")
  began = Clock.monotonic()
  waits = tasks
    .map_index(2, _ => {
      _turn = wait_for_turn("books")
      waited = Clock.monotonic() - began
      _ = tasks.sleep(5s)
      waited
    })
    .sorted()
  expect waits[0] < 2s and 5s <= waits[1] - waits[0] < 7s
}
