// Which calls are kept, oldest first.
import ./inner_clock { Reading }

const calls_kept = 20

spec fn is_start_of(start: [Reading], call: [Reading]) -> Bool {
  0 < start.size < call.size and start == call[..start.size]
}

// Records a call that has just gained a reading. Its earlier readings identify it, since two calls
// with the very same readings can stand in for each other.
pub fn record(edit calls: List<List<Reading>>, call: [Reading]) {
  // A call that's already there grows in its place, and no other changes. A new one goes last, and
  // pushes out the oldest only if there were twenty.
  claim if any start in old calls { is_start_of(start, call) } {
    calls.size == old calls.size and any at, start in old calls {
      is_start_of(start, call) and every i, other in old calls {
        calls[i] == if i == at { call } else { other }
      }
    }
  } else {
    calls == (old calls)[if old calls.size < 20 { 0 } else { 1 }..] + [call]
  }

  // If the storage was full for a while, the saved part is more than one reading short.
  for size in reverse 1..call.size {
    invariant every start in calls { not is_start_of(start, call) or start.size < size }

    if calls.find_last_where(other => other == call[..size]) is some(at) {
      calls[at] = call
      return
    }
  }

  calls.push(call)
  if calls.size > calls_kept { _ = calls.remove(0) }
}
