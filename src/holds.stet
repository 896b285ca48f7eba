// How a close and the transactions know of each other, by shared locks on months. The system
// releases those however a run ends, so nothing has to be saved or cleaned up.
//
// A transaction *holds* a month that it's working on, so that a close waits for it. Take or look
// for a hold only during a turn, so that none can slip in beside a barrier.
//
// A close *announces* its month from its start until it has set its barrier. It does that outside a
// turn, since the point is to be seen by the transactions that get their turns before it does.
import io
import time { YearMonth }
import ./lock_paths

pub unique type Hold { pub readonly month: YearMonth, lock: io.Lock }

pub fn acquire(folder: Path, month: YearMonth) -> Hold {
  claim if succeeds { result.month == month }

  Hold { month, lock: lock_shared(lock_paths.holds(folder), month) }
}

// A hold on an earlier month counts too, even if that's closed, since the transaction's adjustments
// would be booked in the next open one.
pub fn any_through(folder: Path, last: YearMonth) -> Bool {
  // The answer is yes only for a month up to this one, and no only if each of those was free.
  claim if succeeds and result {
    any is_held(_, month) returned true { month <= last }
  }

  claim if succeeds {
    io.list_names returned _ or io.list_names failed io.Error { reason: :missing, .. }
  }

  claim if succeeds and not result {
    after io.list_names(_) returned names {
      every name in names {
        if YearMonth.parse(name) is some(month) and month <= last {
          any is_held(_, asked) returned false { asked == month }
        }
      }
    }
  }

  first_held(lock_paths.holds(folder), month => month <= last) is not none
}

// Returns none if there's no holds/, since nobody is then waiting, and there may be no books.
pub fn announce_close(folder: Path, month: YearMonth) -> io.Lock? {
  if not io.exists(lock_paths.holds(folder)) { return none }
  lock_shared(lock_paths.announcements(folder), month)
}

// Returns the earliest of the wanted months whose close has been announced.
pub fn first_announced(folder: Path, is_wanted: fn(YearMonth) -> Bool) -> YearMonth? {
  first_held(lock_paths.announcements(folder), is_wanted)
}

fn lock_shared(locks: Path, month: YearMonth) -> io.Lock {
  io.make_folders("{locks}/{month}", durable: false)
  io.lock("{locks}/{month}/", shared: true)
}

// Returns the earliest of the wanted months that someone has locked in this folder.
fn first_held(locks: Path, is_wanted: fn(YearMonth) -> Bool) -> YearMonth? {
  names = io.list_names(locks) catch io.Error { reason: :missing, .. } { return none }
  for name in names {
    if YearMonth.parse(name) is some(month) and is_wanted(month) and is_held(locks, month) {
      return month
    }
  }

  none
}

fn is_held(locks: Path, month: YearMonth) -> Bool {
  claim if succeeds { result == not (io.lock returned _) }
  claim before io.lock(_, _, is_shared) { not is_shared }  // A shared one would get past a hold.

  _probe = io.lock("{locks}/{month}/", 0s) catch io.Error { reason: :busy, .. } { return true }

  false
}
