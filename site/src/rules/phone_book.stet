// The callers, and all that's kept for each of them.
import json { Json }
import unicode
import ../talk/relatives { Relative }
import ./inner_clock { Reading }
import ./rounds { Progress }
import ./saved_calls { BilledCall, SavedCall, is_recorded }

pub const most_callers = 8
pub const longest_name = 20

pub type Refusal = no_name | name_too_long | name_taken(by: Text) | full | only_caller | gone

pub type CallerId = Int

pub data Caller {
  key id: CallerId,
  name: Text,
  calls: List<SavedCall> = [],
  gossip: Map<Relative, Progress> = Map(),
}

pub fn Caller.readings(self) -> List<Reading> { @calls.flat_map(call => call.readings()) }

pub fn Caller.progress(self, relative: Relative) -> Progress {
  @gossip.get(relative) else Progress()
}

pub fn Caller.has_anything_to_forget(self) -> Bool { not @calls.is_empty() or @gossip.size > 0 }

// The callers are in the order that they were added.
pub type PhoneBook {
  pub readonly callers: List<Caller>,
  pub readonly chosen_id: CallerId,
  next_id: CallerId,
}
  claim 1 <= @callers.size <= 8
  claim every method { @next_id >= old @next_id }
  claim any caller in @callers { caller.id == @chosen_id }
  // No id is given out twice, so a removed caller's call can't land on a new caller.
  claim every caller in @callers { caller.id < @next_id }
  // allow(slow-guard): there are at most eight callers.
  claim every later in 0..@callers.size {
    every earlier in 0..later { @callers[earlier].id < @callers[later].id }
  }

pub PhoneBook is Json

pub fn PhoneBook.new(earlier: [List<Reading>] = []) -> PhoneBook {
  claim result.callers == [
    Caller { id: result.chosen_id, name: "Me", calls: earlier.map(it => SavedCall.earlier(it)) },
  ]

  me = Caller { id: 0, name: "Me", calls: earlier.map(it => SavedCall.earlier(it)) }
  PhoneBook { callers: [me], chosen_id: me.id, next_id: me.id + 1 }
}

pub fn PhoneBook.find(self, id: CallerId) -> read Caller? {
  @callers.first_where(it => it.id == id)
}

pub fn PhoneBook.chosen(self) -> read Caller {
  claim result.id == @chosen_id and @callers.has(result)

  @find(@chosen_id) else panic("the chosen caller is always in the book")
}

fn PhoneBook.place_of(self, id: CallerId) -> Int? { @callers.find_where(it => it.id == id) }

// Whether `typed` would do as the name of the caller with this id.
spec fn PhoneBook.allows_name(self, id: CallerId, typed: Str) -> Bool {
  1 <= unicode.grapheme_count(unicode.trim(typed)) <= 20 and every other in @callers {
    other.id == id or unicode.name_key(other.name) != unicode.name_key(unicode.trim(typed))
  }
}

fn PhoneBook.name_for(self, id: CallerId, typed: Str) -> Text {
  claim succeeds == @allows_name(id, typed)
  claim if succeeds { result == unicode.trim(typed) }

  name = unicode.trim(typed)
  length = unicode.grapheme_count(name)
  if length < 1 { fail Refusal.no_name }
  if length > longest_name { fail Refusal.name_too_long }

  key = unicode.name_key(name)
  if @callers.first_where(it => it.id != id and unicode.name_key(it.name) == key) is some(other) {
    fail Refusal.name_taken(other.name)
  }

  name
}

pub fn PhoneBook.add(edit self, typed: Str) {
  claim succeeds == (old @callers.size < 8 and (old self).allows_name(old @next_id, typed))
  claim if fails { identical(self, old self) }
  claim if succeeds {
    @callers == old @callers + [Caller { id: @chosen_id, name: unicode.trim(typed) }]
      and @chosen_id == old @next_id
  }

  if @callers.size >= most_callers { fail Refusal.full }
  @callers.push(Caller { id: @next_id, name: @name_for(@next_id, typed) })
  @chosen_id = @next_id
  @next_id += 1
}

pub fn PhoneBook.choose(edit self, id: CallerId) {
  claim succeeds == @callers.any(it => it.id == id)
  claim identical(self, PhoneBook {
    ..old self,
    chosen_id: if fails { old @chosen_id } else { id },
  })

  if @place_of(id) is none { fail Refusal.gone }
  @chosen_id = id
}

pub fn PhoneBook.remove(edit self, id: CallerId) {
  claim succeeds == (old @callers.size > 1 and (old @callers).any(it => it.id == id))
  claim if fails { identical(self, old self) }
  claim if succeeds {
    any at, was in old @callers { was.id == id and @callers == (old @callers).without(at) }
  }

  claim if succeeds {
    @chosen_id == if old @chosen_id == id { @callers[0].id } else { old @chosen_id }
  }

  at = @place_of(id) else fail Refusal.gone
  if @callers.size == 1 { fail Refusal.only_caller }
  _ = @callers.remove(at)
  if @chosen_id == id { @chosen_id = @callers[0].id }
}

// The same callers are in the book, with the same one chosen, and only this one can have changed.
spec fn PhoneBook.differs_only_in(self, id: CallerId, before: PhoneBook) -> Bool {
  @chosen_id == before.chosen_id
    and @next_id == before.next_id
    and @callers.size == before.callers.size
    and every i, was in before.callers { was.id == id or identical(@callers[i], was) }
}

pub fn PhoneBook.rename(edit self, id: CallerId, typed: Str) {
  claim succeeds == ((old @callers).any(it => it.id == id) and (old self).allows_name(id, typed))
  claim if fails { identical(self, old self) }
  claim @differs_only_in(id, old self)
  claim every i, was in old @callers {
    if succeeds and was.id == id { @callers[i] == Caller { ..was, name: unicode.trim(typed) } }
  }

  at = @place_of(id) else fail Refusal.gone
  @callers[at].name = @name_for(id, typed)
}

// A call isn't kept if its caller has been removed.
pub fn PhoneBook.record(edit self, id: CallerId, call: BilledCall) {
  claim @differs_only_in(id, old self)
  claim every i, was in old @callers {
    if was.id == id {
      @callers[i] == Caller { ..was, calls: @callers[i].calls }
        and is_recorded(call, was.calls, @callers[i].calls)
    }
  }

  at = @place_of(id) else return
  saved_calls.record(edit @callers[at].calls, call)
}

pub fn PhoneBook.note_gossip(edit self, id: CallerId, relative: Relative, progress: Progress) {
  claim @differs_only_in(id, old self)
  claim every i, was in old @callers {
    if was.id == id {
      identical(@callers[i], Caller { ..was, gossip: @callers[i].gossip })
        and every other: Relative {
          @callers[i].gossip.get(other)
            == if other == relative { some(progress) } else { was.gossip.get(other) }
        }
    }
  }

  at = @place_of(id) else return
  @callers[at].gossip[relative] = progress
}

pub fn PhoneBook.forget(edit self, id: CallerId) {
  claim @differs_only_in(id, old self)
  claim every i, was in old @callers {
    if was.id == id { @callers[i] == Caller { id, name: was.name } }
  }

  at = @place_of(id) else return
  @callers[at] = Caller { id, name: @callers[at].name, calls: [], gossip: Map() }
}
