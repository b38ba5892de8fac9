// A change is made to the newest saved book, so it keeps what other tabs have done. The book is
// saved at once, and then copied in case of a crash. If either step fails, SaveWarning says so
// until a later save works.
part of account

// SaveWarning takes the place of Stet's notice of a failed save.
live saved = storage.slot(
  book_key,
  Account { book: PhoneBook() },
  from_text: read_account,
  shows_notice: false,
)

var has_failed_to_copy = false

pub live has_failed_to_save = @saved.has_failed or @has_failed_to_copy

// If the book refuses the change, this fails with its reason and saves nothing.
fn change<E>(make_change: pure fn(edit Account) fails E) fails E {
  @saved.change(make_change)
  if not @saved.has_failed { @has_failed_to_copy = not keep_copy() }
}
