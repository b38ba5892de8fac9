// The phone book that this browser keeps, and the changes that the page can make to it.
//
// Each part of this module tells one story, from start to end:
// - format: what the saved text is, and how an earlier page's is read.
// - saving: how a change is saved.
// - damage: what happens when the saved text can't be read.
// - crash_copy: how a save that a crash undid comes back.
import json { Json }
import storage
import ./rules/inner_clock { Reading }
import ./rules/phone_book { CallerId, PhoneBook }
import ./rules/rounds { Progress }
import ./rules/saved_calls { BilledCall }
import ./talk/relatives { Relative }

// Their tasks start in this order, so damage is noticed before a recovery can fail to save.
part account/format, account/saving, account/damage, account/crash_copy

pub live book: PhoneBook = @saved.value.book

pub fn save_call(id: CallerId, call: BilledCall) { change(it => it.book.record(id, call)) }

pub fn save_gossip(id: CallerId, relative: Relative, progress: Progress) {
  change(it => it.book.note_gossip(id, relative, progress))
}

pub fn forget(id: CallerId) { change(it => it.book.forget(id)) }

pub fn add(name: Text) { change(it => it.book.add(name)) }

pub fn choose(id: CallerId) { change(it => it.book.choose(id)) }

pub fn rename(id: CallerId, name: Text) { change(it => it.book.rename(id, name)) }

pub fn remove(id: CallerId) { change(it => it.book.remove(id)) }
