test "a detail that's asked about was really said, and its decoys weren't" (
  relative: Relative,
  seed: Int,
) {
  var rng = random.new(seed)
  for beat in stories(relative, edit rng).flat_map(story => story.beats) {
    expect not beat.text.contains("___")
    quiz = beat.quiz else continue
    expect beat.text.contains(quiz.answer)
    expect quiz.decoys.size == 2 and not quiz.decoys.any(decoy => beat.text.contains(decoy))
  }
}

test "calls open with different gossip" {
  var rng = random.new(1), openings = Set<Text>()
  for _ in 0..40 { openings.add(stories(:dot, edit rng)[0].beats[0].text) }
  expect openings.size > 25
}

test "no two relatives tell the same story" {
  var rng = random.new(1)
  topics = Relative.all.flat_map(relative => stories(relative, edit rng).map(story => story.topic))
  expect Set.of(topics).size == topics.size
}
