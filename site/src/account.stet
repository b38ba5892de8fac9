// The readings from earlier calls, which this browser keeps so that the estimates can firm up.
import json { Json }
import storage
import ./rules/inner_clock { Reading }
import ./rules/saved_calls

data Account { calls: List<List<Reading>> = [] }
Account is Json

// Stet's notice of a failed save would cover the coin's button, so SaveWarning takes its place.
live saved = storage.slot("account", Account {}, shows_notice: false)

pub live has_failed_to_save = @saved.has_failed
pub live call_count = @saved.value.calls.size
pub live readings: List<Reading> = @saved.value.calls.flat_map(call => call)

pub fn save_call(call: List<Reading>) {
  if call.is_empty() { return }
  @saved.change(it => saved_calls.record(edit it.calls, call))
}

pub fn forget() { @saved.set(Account {}) }
