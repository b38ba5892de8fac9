// If `read_account` can't read the saved text, the slot gives the page a new book, and the first
// screen says so. The text stays where it is until a save works. The slot then sets it aside under
// "account.unread", and the first screen's warning goes.
part of account

// Whether the first screen warns that the saved book couldn't be read.
pub var is_unreadable = false

// If the text is damaged while the page is open, the slot still has the book that it found before,
// and that isn't a new one.
live is_book_a_stand_in = @saved.is_unreadable and @saved.found is none

// The warning follows `is_book_a_stand_in`, except after a save that fails. The slot counts the
// unsaved book as `found`, though the damaged text is still what's saved. So this task pauses, and
// the warning stays as it was, until a save works.
task watch_for_damage {
  run while not @saved.has_failed
  restart on @is_book_a_stand_in

  @is_unreadable = @is_book_a_stand_in
}
