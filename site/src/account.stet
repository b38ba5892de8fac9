// The phone book, which this browser keeps so that each caller's estimates can firm up.
import json { Json }
import storage
import ./rules/inner_clock { Reading }
import ./rules/phone_book { CallerId, PhoneBook }
import ./rules/rounds { Progress }
import ./rules/saved_calls { BilledCall }
import ./talk/relatives { Relative }

data Account { book: PhoneBook }

Account is Json {
  is_saved = true
  version = 2
  fn upgrade(take old: AccountV1) -> Account { Account { book: PhoneBook(old.calls) } }
}

// What was saved before there was a phone book.
data AccountV1 { calls: List<List<Reading>> = [] }
AccountV1 is Json

// AccountV1 needs no field, so any object at all would otherwise be read as an empty book.
fn read_account(text: Str) -> Account? {
  parsed = json.parse(text) catch _ { return none }
  if ["stet_version", "calls"].all(name => parsed.at(name).value() is :missing) { return none }
  json.try_decode<Account>(text)
}

const account_key = "account"

// Older pages kept the book in :local, where a crash can undo a minute of saves. It's read from
// there until its next change. To copy it as the page opens could overwrite a newer book, which
// comes back a moment later if there was a crash.
live former = storage.slot(account_key, Account { book: PhoneBook() }, from_text: read_account)

// SaveWarning takes the place of Stet's notice of a failed save.
live saved = storage.slot(
  account_key,
  @former.value,
  from_text: read_account,
  area: :unsent,
  shows_notice: false,
)

// An older page won't save over a later version. So one that's still open says that it can't save,
// and doesn't start a second book that would never be read.
const moved_away = `{"stet_version":1000}`

// Once the book has moved, its old copy has to go, or it would hold calls that were forgotten.
task clear_former {
  restart on @saved.found, @saved.has_failed

  text = Storage.get(:local, account_key)
  if text == moved_away or Storage.get(:unsent, account_key) is none { return }
  if @former.is_unreadable and not Storage.set(:local, "{account_key}.unread", text) { return }
  _ = Storage.set(:local, account_key, moved_away)
}

pub live has_failed_to_save = @saved.has_failed
pub live book: PhoneBook = @saved.value.book

// Whether the book is a new one, in place of saved text that couldn't be read.
pub var is_unreadable = false

// A change that couldn't be saved counts as `found`, but leaves the damaged text where it was.
task watch_for_damage {
  run while not @saved.has_failed
  restart on @saved.is_unreadable, @saved.found is none, @former.is_unreadable

  @is_unreadable = @saved.is_unreadable or (@saved.found is none and @former.is_unreadable)
}

// Each of these changes the newest saved book, so it keeps what other tabs have done.
pub fn save_call(id: CallerId, call: BilledCall) { @saved.change(it => it.book.record(id, call)) }

pub fn save_gossip(id: CallerId, relative: Relative, progress: Progress) {
  @saved.change(it => it.book.note_gossip(id, relative, progress))
}

pub fn forget(id: CallerId) { @saved.change(it => it.book.forget(id)) }

pub fn add(name: Text) { @saved.change(it => it.book.add(name)) }

pub fn choose(id: CallerId) { @saved.change(it => it.book.choose(id)) }

pub fn rename(id: CallerId, name: Text) { @saved.change(it => it.book.rename(id, name)) }

pub fn remove(id: CallerId) { @saved.change(it => it.book.remove(id)) }
