test "a detail that's asked about was really said, and its decoys weren't" (seed: Int) {
  var rng = random.new(seed)
  for beat in stories(edit rng).flat_map(story => story.beats) {
    expect not beat.text.contains("___")
    quiz = beat.quiz else continue
    expect beat.text.contains(quiz.answer)
    expect quiz.decoys.size == 2 and not quiz.decoys.any(decoy => beat.text.contains(decoy))
  }
}

test "calls open with different gossip" {
  var rng = random.new(1), openings = Set<Text>()
  for _ in 0..40 { openings.add(stories(edit rng)[0].beats[0].text) }
  expect openings.size > 25
}
