import ./bill { Bill }

fn names(book: PhoneBook) -> List<Text> { book.callers.map(caller => caller.name) }

test "a name has 1 to 20 characters as they're seen, without the spaces at its ends" {
  var book = PhoneBook()
  expect book.add(each("", "   ", "\u{a0}\t\u{3000}")) fails Refusal.no_name
  letter = each("a", "é", "e\u{301}", "👩‍👩‍👧")
  expect book.add(letter.repeat(21)) fails Refusal.name_too_long
  expect book == PhoneBook()
  book.add(" \u{a0}{letter.repeat(20)} ")
  expect names(book) == ["Me", letter.repeat(20)]
}

test "names differ by more than their case, or how an accent was typed" {
  var book = PhoneBook()
  book.add("Zoë")
  expect book.add(each("ZOË", "zoe\u{308}", " Zoë ")) fails Refusal.name_taken("Zoë")
  book.add("Zoe")
  expect names(book) == ["Me", "Zoë", "Zoe"]
}

type Few = Int where 0 <= it < 12
type Step = add(Few) | choose(Few) | rename(Few, Few) | remove(Few) | call(Few) | forget(Few)

// The model numbers its callers as they're added, and keeps those who are removed.
data Listed { name: Text, call_ids: List<Int> = [], is_removed: Bool = false }

const typed_names: List<Text> = ["Me", "ME", "a", "A", "b", "c", "d", "e", "f", "g", "h", ""]

fn is_free(model: [Listed], name: Str, except: Int) -> Bool {
  name != "" and every i, other in model {
    i == except or other.is_removed or other.name.lower_ascii() != name.lower_ascii()
  }
}

fn take_step(edit book: PhoneBook, step: Step, call_id: Int) {
  bill = Bill { relative: :dot, charges: [], right_answers: 0, wrong_answers: 0, is_finished: true }
  match step {
    :add(name) => book.add(typed_names[name])
    :choose(id) => book.choose(id)
    :rename(id, name) => book.rename(id, typed_names[name])
    :remove(id) => book.remove(id)
    :call(id) => book.record(id, BilledCall { id: call_id, at: Clock.now(), bill })
    :forget(id) => book.forget(id)
  }
}

test "the book agrees with a plain list" (is_crowded: Bool, later_steps: List<Step>) {
  crowd: List<Step> = [:add(2), :add(4), :add(5), :add(6), :add(7), :add(8), :add(9)]
  var book = PhoneBook(), model: List<Listed> = [Listed { name: "Me" }], chosen = 0
  for call_id, step in crowd[..if is_crowded { 7 } else { 1 }] + later_steps {
    _ = take_step(edit book, step, call_id) catch _ {}

    present = List.filled_by(model.size, i => i).filter(i => not model[i].is_removed)
    match step {
      :add(name) if present.size < 8 and is_free(model, typed_names[name], -1) => {
        chosen = model.size
        model.push(Listed { name: typed_names[name] })
      }
      :choose(id) if present.has(id) => chosen = id
      :rename(id, name) if present.has(id) and is_free(model, typed_names[name], id) =>
        model[id].name = typed_names[name]
      :remove(id) if present.has(id) and present.size > 1 => {
        model[id].is_removed = true
        if chosen == id { chosen = present.filter(it => it != id)[0] }
      }
      :call(id) if present.has(id) => model[id].call_ids.push(call_id)
      :forget(id) if present.has(id) => model[id].call_ids.clear()
      else => {}
    }

    listed = model.filter(it => not it.is_removed)
    expect names(book) == listed.map(it => it.name) and book.chosen().name == model[chosen].name
    for i, caller in book.callers {
      ids = caller.calls.map(it => if it is :billed(call) { call.id } else { -1 })
      expect ids == listed[i].call_ids[max(listed[i].call_ids.size - 20, 0)..]
    }
  }
}
