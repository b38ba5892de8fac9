// The phone book, which this browser keeps so that each caller's estimates can firm up.
import json { Json }
import storage
import ./crash_copy
import ./rules/inner_clock { Reading }
import ./rules/phone_book { CallerId, PhoneBook }
import ./rules/rounds { Progress }
import ./rules/saved_calls { BilledCall }
import ./talk/relatives { Relative }

data Account { book: PhoneBook }

Account is Json {
  is_saved = true
  version = 2
  fn upgrade(take old: AccountV1) -> Account { Account { book: PhoneBook(old.calls) } }
}

// What was saved before there was a phone book.
data AccountV1 { calls: List<List<Reading>> = [] }
AccountV1 is Json

// AccountV1 needs no field, so any object at all would otherwise be read as an empty book.
fn read_account(text: Str) -> Account? {
  parsed = json.parse(text) catch _ { return none }
  if ["stet_version", "calls"].all(name => parsed.at(name).value() is :missing) { return none }
  json.try_decode<Account>(text)
}

const book_key = "account"

// SaveWarning takes the place of Stet's notice of a failed save.
live saved = storage.slot(
  book_key,
  Account { book: PhoneBook() },
  from_text: read_account,
  shows_notice: false,
)

var has_failed_to_copy = false

pub live has_failed_to_save = @saved.has_failed or @has_failed_to_copy
pub live book: PhoneBook = @saved.value.book

// Whether the book is a new one, in place of saved text that couldn't be read.
pub var is_unreadable = false

// A change that couldn't be saved counts as `found`, but leaves the damaged text where it was.
task watch_for_damage {
  run while not @saved.has_failed
  restart on @saved.is_unreadable, @saved.found is none

  @is_unreadable = @saved.is_unreadable and @saved.found is none
}

// Changes the newest saved book, so it keeps what other tabs have done.
fn change<E>(make_change: pure fn(edit Account) fails E) fails E {
  @saved.change(make_change)
  if not @saved.has_failed { @has_failed_to_copy = not crash_copy.keep(book_key) }
}

// The copy may be back before this starts, or come a moment later.
task recover_from_crash { recover() }
live comeback = storage.watch(book_key, on.outside_change: recover())

fn recover() {
  if crash_copy.lost_text(book_key) is some(text) and read_account(text) is some(account) {
    @saved.set(account)
    if not @saved.has_failed { crash_copy.note_recovered(book_key) }
  }
}

pub fn save_call(id: CallerId, call: BilledCall) { change(it => it.book.record(id, call)) }

pub fn save_gossip(id: CallerId, relative: Relative, progress: Progress) {
  change(it => it.book.note_gossip(id, relative, progress))
}

pub fn forget(id: CallerId) { change(it => it.book.forget(id)) }

pub fn add(name: Text) { change(it => it.book.add(name)) }

pub fn choose(id: CallerId) { change(it => it.book.choose(id)) }

pub fn rename(id: CallerId, name: Text) { change(it => it.book.rename(id, name)) }

pub fn remove(id: CallerId) { change(it => it.book.remove(id)) }
