// The readings from earlier calls, which this browser keeps so that the estimates can firm up.
import json { Json }
import storage
import ./rules/inner_clock { Reading }

const calls_kept = 20

data Account { calls: List<List<Reading>> = [] }
Account is Json

live saved = storage.slot("account", Account {})

pub live call_count = @saved.value.calls.size
pub live readings: List<Reading> = @saved.value.calls.flat_map(call => call)

pub fn add_call(call: List<Reading>) {
  if call.is_empty() { return }
  @saved.change(it => {
    it.calls.push(call)
    if it.calls.size > calls_kept { _ = it.calls.remove(0) }
  })
}

pub fn forget() { @saved.set(Account {}) }
