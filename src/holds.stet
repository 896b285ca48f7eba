// How a close knows who is still working on a month. A transaction holds a shared lock on
// holds/MONTH, which the system releases however the transaction ends, even by a kill. So nothing
// has to be saved or cleaned up.
//
// Take or look for a hold only during a turn, so that none can slip in beside a barrier.
//
// A close announces itself in the same way, by a lock on holds/closing/MONTH.
import io
import time { YearMonth }

pub unique type Hold { pub readonly month: YearMonth, lock: io.Lock }

pub fn acquire(folder: Path, month: YearMonth) -> Hold {
  claim if succeeds { result.month == month }

  io.make_folders("{folder}/holds/{month}", durable: false)
  Hold { month, lock: io.lock("{folder}/holds/{month}/", shared: true) }
}

// A hold on an earlier month counts too, even if that's closed, since the transaction's adjustments
// would be booked in the next open one.
pub fn any_through(folder: Path, last: YearMonth) -> Bool {
  // The answer is yes only for a month up to this one, and no only if each of those was free.
  claim if succeeds and result {
    any is_held(_, month) returned true { month <= last }
  }

  claim if succeeds {
    io.list_names returned _ or io.list_names failed io.Error { reason: :missing, .. }
  }

  claim if succeeds and not result {
    after io.list_names(_) returned names {
      every name in names {
        if YearMonth.parse(name) is some(month) and month <= last {
          any is_held(_, asked) returned false { asked == month }
        }
      }
    }
  }

  locks: Path = "{folder}/holds"
  names = io.list_names(locks) catch io.Error { reason: :missing, .. } { return false }
  for name in names {
    if YearMonth.parse(name) is some(month) and month <= last and is_held(locks, month) {
      return true
    }
  }

  false
}

// Returns none if there's no holds/, since nobody is then waiting, and there may be no books.
pub fn announce_close(folder: Path, month: YearMonth) -> io.Lock? {
  if not io.exists("{folder}/holds") { return none }
  io.make_folders("{folder}/holds/closing/{month}", durable: false)
  io.lock("{folder}/holds/closing/{month}/", shared: true)
}

// Returns the earliest of the wanted months whose close has been announced.
pub fn first_announced(folder: Path, is_wanted: fn(YearMonth) -> Bool) -> YearMonth? {
  closing: Path = "{folder}/holds/closing"
  names = io.list_names(closing) catch io.Error { reason: :missing, .. } { return none }
  for name in names {
    if YearMonth.parse(name) is some(month) and is_wanted(month) and is_held(closing, month) {
      return month
    }
  }

  none
}

fn is_held(locks: Path, month: YearMonth) -> Bool {
  claim if succeeds { result == not (io.lock returned _) }
  claim before io.lock(_, _, is_shared) { not is_shared }  // A shared one would get past a hold.

  _probe = io.lock("{locks}/{month}/", 0s) catch io.Error { reason: :busy, .. } { return true }

  false
}
