test "a detail that's asked about was really said, and its decoys weren't" (
  relative: Relative,
  seed: Int,
) {
  var rng = random.new(seed)
  for beat in stories(relative, edit rng).flat_map(story => story.beats) {
    expect not beat.text.contains("___")
    quiz = beat.quiz else continue
    expect beat.text.contains(quiz.answer)
    expect quiz.decoys.size == 2 and not quiz.decoys.any(decoy => beat.text.contains(decoy))
  }
}

test "calls open with different gossip" {
  var rng = random.new(1), openings = Set<Text>()
  for _ in 0..40 { openings.add(stories(:dot, edit rng)[0].beats[0].text) }
  expect openings.size > 25
}

test "each relative has eight stories of their own, of four short lines each" (seed: Int) {
  var rng = random.new(seed)
  told = Relative.all.map(relative => stories(relative, edit rng))
  expect told.all(own => own.size == 8)
  expect Set.of(told.flat_map(own => own.map(story => story.topic))).size == 24
  for story in told.flat_map(own => own) {
    expect story.beats.size == 4 and story.beats.all(beat => beat.text.char_count() <= 80)
    expect story.beats.any(beat => beat.quiz is not none)
  }
}
