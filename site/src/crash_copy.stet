// A crash can undo a minute of saves in :local, but what's in :unsent comes back a moment after the
// page opens. So each save is counted in :local, and copied with its count to :unsent. A copy
// that's ahead of the count has what a crash took.
//
// The text itself stays in :local, since older pages that are still open go on saving it there.

fn count_key(key: Str) -> Text { "{key}.saves" }
fn copy_key(key: Str) -> Text { "{key}.copy" }

// There's no count until the first save.
fn save_count(key: Str) -> Int { Storage.get(:local, count_key(key))?.to_int() else 0 }

fn read_copy(key: Str) -> (Int, Text)? {
  kept = try Storage.get(:unsent, copy_key(key))
  (count, text) = kept.cut(' ')
  (try count.to_int(), try text)
}

// Copies what has just been saved under `key`, and returns false if there's no room.
pub fn keep(key: Str) -> Bool {
  text = Storage.get(:local, key) else return false
  count = save_count(key) + 1

  // The count goes first, or another tab could take the copy for one that had come back.
  Storage.set(:local, count_key(key), "{count}")
    and Storage.set(:unsent, copy_key(key), "{count} {text}")
}

// The last text that was saved under `key`, if a crash has undone that.
pub fn lost_text(key: Str) -> Text? {
  (count, text) = try read_copy(key)
  if count > save_count(key) { text } else { none }
}

pub fn note_recovered(key: Str) {
  if read_copy(key) is some((count, _)) { _ = Storage.set(:local, count_key(key), "{count}") }
}
