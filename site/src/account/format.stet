// The saved text. Players' browsers hold it, and past pages that are still open share it.
part of account

const book_key = "account"

// The page saved an Account before there was a phone book, and the book became its second version.
// So Account wraps the book to carry that version and its upgrade, and is the text's outer object:
// {"stet_version":2,"book":{…}}.
data Account { book: PhoneBook }

Account is Json {
  is_saved = true
  version = 2
  fn upgrade(take old: AccountV1) -> Account { Account { book: PhoneBook(old.calls) } }
}

// The first version has only each call's readings, and doesn't name its version: {"calls":[[…]]}.
data AccountV1 { calls: List<List<Reading>> = [] }
AccountV1 is Json

// Gives none if the text is damaged.
fn read_account(text: Str) -> Account? {
  parsed = json.parse(text) catch _ { return none }

  // AccountV1 needs no field, so any object at all would otherwise be read as an empty book.
  if ["stet_version", "calls"].all(name => parsed.at(name).value() is :missing) { return none }
  json.try_decode<Account>(text)
}
