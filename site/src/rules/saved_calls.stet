// Which of a caller's calls are kept, oldest first.
import json { Json }
import ./bill { Bill }
import ./inner_clock { Reading }
import ./well_timed { WellTimed }

const calls_kept = 20

// `at` is when the call made its first reading.
pub data BilledCall { id: Int, at: Moment, bill: Bill }

// Only the readings were saved of an earlier call, from before there was a phone book.
pub type SavedCall = earlier(List<Reading>) | billed(BilledCall)
pub SavedCall is Json

pub fn SavedCall.readings(self) -> List<Reading> {
  match self {
    :earlier(readings) => readings
    :billed(call) => call.bill.readings()
  }
}

fn SavedCall.has_id(self, id: Int) -> Bool { self is :billed(call) and call.id == id }

fn SavedCall.is_finished(self) -> Bool { self is :billed(call) and call.bill.is_finished }

// An unfinished call that's already there is brought up to date in its place, and no other changes.
// A new one goes last, and pushes out the oldest only if there were twenty.
pub spec fn is_recorded(call: BilledCall, before: [SavedCall], after: [SavedCall]) -> Bool {
  match before.find_where(it => it is :billed(other) and other.id == call.id) {
    some(at) if before[at] is :billed(other) and other.bill.is_finished => after == before
    some(at) => after == before.with_item_at(at, :billed(call))
    none => after == before[if before.size < 20 { 0 } else { 1 }..] + [SavedCall.billed(call)]
  }
}

// Records a call that has just gained a reading, or reached its bill.
pub fn record(edit calls: List<SavedCall>, call: BilledCall) {
  claim is_recorded(call, old calls, calls)

  // A finished bill is never altered or lost, unless it's the oldest of twenty.
  claim every i, kept in old calls {
    if kept is :billed(other) and other.bill.is_finished {
      calls.has(kept) or (i == 0 and old calls.size >= 20)
    }
  }

  if calls.find_where(other => other.has_id(call.id)) is some(at) {
    if not calls[at].is_finished() { calls[at] = :billed(call) }
    return
  }

  calls.push(:billed(call))
  if calls.size > calls_kept { _ = calls.remove(0) }
}

// Each bill's share of well timed coins, oldest first.
pub fn well_timed_shares(calls: [SavedCall]) -> List<Int> {
  calls.filter_map(call => {
    :billed(billed) = call else return none
    WellTimed(billed.bill).percent()
  })
}
