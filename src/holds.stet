// How a close knows who is still working on a month. A transaction holds a shared lock on
// holds/MONTH, which the system releases however the transaction ends, even by a kill. So nothing
// has to be saved or cleaned up.
//
// Call these only during a turn at the store, so that no hold can slip in beside a barrier.
import io
import time { YearMonth }

pub unique type Hold { pub readonly month: YearMonth, lock: io.Lock }

pub fn acquire(folder: Path, month: YearMonth) -> Hold {
  claim if succeeds { result.month == month }

  io.make_folders("{folder}/holds/{month}", durable: false)
  Hold { month, lock: io.lock("{folder}/holds/{month}/", shared: true) }
}

// A hold on an earlier month counts too, even if that's closed, since the transaction's adjustments
// would be booked in the next open one.
pub fn any_through(folder: Path, last: YearMonth) -> Bool {
  // The answer is yes only for a month up to this one, and no only if each of those was free.
  claim if succeeds and result {
    any is_held(_, month) returned true { month <= last }
  }

  claim if succeeds {
    io.list_names returned _ or io.list_names failed io.Error { reason: :missing, .. }
  }

  claim if succeeds and not result {
    after io.list_names(_) returned names {
      every name in names {
        if YearMonth.parse(name) is some(month) and month <= last {
          any is_held(_, asked) returned false { asked == month }
        }
      }
    }
  }

  names = io.list_names("{folder}/holds") catch io.Error { reason: :missing, .. } { return false }
  for name in names {
    if YearMonth.parse(name) is some(month) and month <= last and is_held(folder, month) {
      return true
    }
  }

  false
}

fn is_held(folder: Path, month: YearMonth) -> Bool {
  claim if succeeds { result == not (io.lock returned _) }
  claim before io.lock(_, _, is_shared) { not is_shared }  // A shared one would get past a hold.

  _probe = io.lock("{folder}/holds/{month}/", 0s) catch io.Error { reason: :busy, .. } {
    return true
  }

  false
}
