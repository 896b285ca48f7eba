// How runs take turns to write. A turn is the lock on the books' folder.
//
// Those who wait for a lock only try it now and then, so a run that comes straight back for it
// would always beat them. So each run first has to become the next in line, by another lock.
import io

// A wait any longer than this would try the lock less often than a newcomer does.
const patience = 1s

pub fn wait_for_turn(folder: Path) -> io.Lock {
  io.make_folders("{folder}/holds/next", durable: false)
  loop {
    place = try_lock("{folder}/holds/next/", patience)
    if place is not none { return io.lock("{folder}/") }

    // The run that's next may have been suspended, and mustn't keep the others from a free turn.
    if try_lock("{folder}/", 0s) is some(turn) { return turn }
  }
}

fn try_lock(path: Path, wait: Duration) -> io.Lock? {
  io.lock(path, wait) catch io.Error { reason: :busy, .. } { none }
}
