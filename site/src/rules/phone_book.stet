// The callers, and all that's kept for each of them.
import json { Json }
import ./inner_clock { Reading }
import ./saved_calls { BilledCall, SavedCall, is_recorded }

pub const most_callers = 8

pub type CallerId = Int

pub data Caller { key id: CallerId, name: Text, calls: List<SavedCall> = [] }

pub fn Caller.readings(self) -> List<Reading> { @calls.flat_map(call => call.readings()) }

// The callers are in the order that they were added.
pub type PhoneBook {
  pub readonly callers: List<Caller>,
  pub readonly chosen_id: CallerId,
  next_id: CallerId,
}
  claim 1 <= @callers.size <= 8
  claim any caller in @callers { caller.id == @chosen_id }
  // No id is given out twice, so a removed caller's call can't land on a new caller.
  claim every caller in @callers { caller.id < @next_id }
  // allow(slow-guard): there are at most eight callers.
  claim every later in 0..@callers.size {
    every earlier in 0..later { @callers[earlier].id < @callers[later].id }
  }

pub PhoneBook is Json

pub fn PhoneBook.new(earlier: [List<Reading>] = []) -> PhoneBook {
  claim result.callers == [
    Caller { id: result.chosen_id, name: "Me", calls: earlier.map(it => SavedCall.earlier(it)) },
  ]

  me = Caller { id: 0, name: "Me", calls: earlier.map(it => SavedCall.earlier(it)) }
  PhoneBook { callers: [me], chosen_id: me.id, next_id: me.id + 1 }
}

pub fn PhoneBook.find(self, id: CallerId) -> read Caller? {
  @callers.first_where(it => it.id == id)
}

pub fn PhoneBook.chosen(self) -> read Caller {
  claim result.id == @chosen_id and @callers.has(result)

  @find(@chosen_id) else panic("the chosen caller is always in the book")
}

fn PhoneBook.place_of(self, id: CallerId) -> Int? { @callers.find_where(it => it.id == id) }

// The same callers are in the book, with the same one chosen, and only this one can have changed.
spec fn PhoneBook.differs_only_in(self, id: CallerId, before: PhoneBook) -> Bool {
  @chosen_id == before.chosen_id
    and @next_id == before.next_id
    and @callers.size == before.callers.size
    and every i, was in before.callers { was.id == id or identical(@callers[i], was) }
}

// A call isn't kept if its caller has been removed.
pub fn PhoneBook.record(edit self, id: CallerId, call: BilledCall) {
  claim @differs_only_in(id, old self)
  claim every i, was in old @callers {
    if was.id == id {
      @callers[i] == Caller { ..was, calls: @callers[i].calls }
        and is_recorded(call, was.calls, @callers[i].calls)
    }
  }

  at = @place_of(id) else return
  saved_calls.record(edit @callers[at].calls, call)
}

pub fn PhoneBook.forget(edit self, id: CallerId) {
  claim @differs_only_in(id, old self)
  claim every i, was in old @callers {
    if was.id == id { @callers[i] == Caller { id, name: was.name } }
  }

  at = @place_of(id) else return
  @callers[at] = Caller { id, name: @callers[at].name }
}
