// A crash can undo a minute of saves in :local, but what's in :unsent comes back a moment after the
// page opens. So each save is counted in :local, and copied with its count to :unsent. A copy
// that's ahead of the count has what a crash took, and is saved again.
//
// The book itself stays in :local, since pages from before this copy go on saving it there.
part of account

const count_key = "account.saves"
const copy_key = "account.copy"

// Copies what has just been saved, and returns false if there's no room.
fn keep_copy() -> Bool {
  text = Storage.get(:local, book_key) else return false
  count = save_count() + 1

  // The count goes first, or another tab could take the copy for one that had come back.
  Storage.set(:local, count_key, "{count}") and Storage.set(:unsent, copy_key, "{count} {text}")
}

// The copy may be back by the time that the page opens.
task recover_on_opening { recover() }

// Or it may come a moment later. This watches for it as long as the page is open, so it's needed
// though nothing reads it. It hears all three keys, since they begin alike.
live copy_watcher = storage.watch(book_key, on.outside_change: recover())

fn recover() {
  (count, text) = read_copy() else return
  if count <= save_count() { return }
  @saved.set(read_account(text) else return)

  // If that couldn't be saved, the copy stays ahead of the count, and is tried again.
  if not @saved.has_failed { _ = Storage.set(:local, count_key, "{count}") }
}

// There's no count until the first save.
fn save_count() -> Int { Storage.get(:local, count_key)?.to_int() else 0 }

fn read_copy() -> (Int, Text)? {
  kept = try Storage.get(:unsent, copy_key)
  (count, text) = kept.cut(' ')
  (try count.to_int(), try text)
}
