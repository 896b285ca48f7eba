// How runs take turns to write. A turn is the lock on the books' folder.
//
// A lock doesn't serve its waiters in order, so they stand in a line, and only the first of them
// tries for it. A place in line is a numbered folder, which its run keeps locked.
// The line only sets the order. It's the lock that keeps writers apart.
import io
import tasks
import ./lock_paths

const check_interval = 100ms

// The first in line is taken to be suspended once it has left the turn free for this long. Time is
// counted in checks, so that a run's own suspension doesn't count against another.
const patience = 1500ms

// How often the first in line checks that it still has its place. It loses that only by being
// suspended for all of `patience`, so a check is overdue when it's resumed, and it notices at once.
// Checking more often would find nothing sooner.
const own_place_interval = patience

unique type Place { name: Text, lock: io.Lock }

pub fn wait_for_turn(folder: Path) -> io.Lock {
  if read_line(folder).is_empty() and try_turn(folder, 0s) is some(turn) { return turn }
  loop {
    place = join_line(folder) else continue
    turn = wait_in_line(folder, place) else continue
    remove_place(folder, place.name)
    return turn
  }
}

// Returns the names of the places, first to last.
fn read_line(folder: Path) -> List<Text> {
  names = io.list_names(lock_paths.line(folder)) catch io.Error { reason: :missing, .. } {
    return []
  }

  names.filter(name => place_number(name) is not none)
}

fn place_number(name: Str) -> Int? { name.cut('-').0.to_int() }

// Returns none if another run found the place before it was locked, and took it for a dead run's.
fn join_line(folder: Path) -> Place? {
  last = read_line(folder).filter_map(name => place_number(name)).max() else 0

  // The padding makes the names sort by number. The random part settles ties, and keeps a run from
  // removing a newer place than the one that it meant.
  name = "{(last + 1).zero_pad(19)}-{Random.below(Int.max_value())}"
  path = lock_paths.place(folder, name)
  io.make_folders(path, durable: false)
  lock = io.lock("{path}/", 0s) catch io.Error { reason: :busy | :missing, .. } { return none }
  Place { name, lock }
}

// Returns none if the run has lost its place.
fn wait_in_line(folder: Path, place: Place) -> io.Lock? {
  var first = "", left_free = 0s
  loop {
    line = read_line(folder)
    ahead = line[..try line.find(place.name)]
    previous = ahead.last() else {
      if wait_as_first(folder, place.name) is some(turn) { return turn }
      continue
    }

    if is_vacated(folder, previous) {
      remove_place(folder, previous)
    } else if ahead[0] == first and try_turn(folder, 0s) is not none {
      left_free += check_interval
      if left_free >= patience { remove_place(folder, first) }
    } else {
      (first, left_free) = (ahead[0], 0s)
    }
  }
}

// Gives up once the place is gone, since a run that's out of line might never find the turn free.
fn wait_as_first(folder: Path, name: Str) -> io.Lock? {
  tasks.cancel_when(
    () => try_turn(folder, forever),
    () => {
      while tasks.sleep(own_place_interval) is :woke {
        line = read_line(folder) catch _ { return }  // The caller looks again.
        if not line.has(name) { return }
      }
    },
  )
}

// Says whether a place's run has got its turn or died, or does so before the next check.
fn is_vacated(folder: Path, name: Str) -> Bool {
  _probe = io.lock("{lock_paths.place(folder, name)}/", check_interval, shared: true) catch e {
    return match e.reason {
      :busy => false
      :missing => true
      else => fail e
    }
  }

  true
}

fn remove_place(folder: Path, name: Str) {
  io.remove(lock_paths.place(folder, name), durable: false)
}

fn try_turn(folder: Path, wait: Duration) -> io.Lock? {
  io.lock(lock_paths.turn(folder), wait) catch io.Error { reason: :busy | :canceled, .. } { none }
}
