test "the sums come out as they do by hand" {
  expect change(3, 230) == Quiz {
    question: "I got 3 pies at £2.30 each. What’s my change from £10?",
    answer: "£3.10",
    decoys: ["£3.30", "£3.50"],
  }

  chicken = roast(285, 80)
  expect chicken.question.contains("4:45 and needs 80 minutes") and chicken.answer == "6:05"

  elopement = wedding("Beryl", 1947, 26)
  expect elopement.question.contains("1947 and eloped in 1973") and elopement.answer == "26"

  bins = bin_day(4, 11)
  expect bins.question.contains("Friday, and they’re due 11 days") and bins.answer == "Tuesday"
}

test "a question's replies all differ, and a puzzle has just one that's right" (seed: Int) {
  var rng = random.new(seed)
  for beat in batch(edit rng) {
    expect 2 <= beat.replies.size <= 3
    expect Set.of(beat.replies.map(reply => reply.text)).size == beat.replies.size
    right = beat.replies.count(reply => reply.reaction == :praise)
    expect right == (if loaded_questions.has(beat) { 0 } else { 1 })
  }
}
