fn stories(relative: Relative, seed: Int) -> List<Story> {
  List.filled_by(8, number => story(relative, number, seed))
}

test "a detail that's asked about was really said, and its decoys weren't" (
  relative: Relative,
  seed: Int,
) {
  for told in stories(relative, seed) {
    for beat in told.beats {
      expect not beat.text.contains("___")
      quiz = beat.quiz else continue
      expect beat.text.contains(quiz.answer)
      expect quiz.decoys.size == 2 and not quiz.decoys.any(decoy => beat.text.contains(decoy))
    }
  }
}

test "calls open with different gossip" {
  relative = each(Relative.dot, Relative.len, Relative.monty)
  var rng = random.new(1), openings = Set<Text>()
  for _ in 0..40 {
    var progress = rounds.Progress()
    place = progress.hear_line(edit rng)
    openings.add(story(relative, place.story, place.seed).beats[0].text)
  }

  expect openings.size > 25
}

test "each relative has eight stories of their own, in short lines" (seed: Int) {
  expect Relative.all.all(relative => plots_of(relative).size == 8)
  all = Relative.all.flat_map(relative => stories(relative, seed))
  expect Set.of(all.map(told => told.topic)).size == 24
  for told in all {
    expect told.beats.all(beat => beat.text.char_count() <= 80)
    expect told.beats.any(beat => beat.quiz is not none)
  }
}

test "nobody is in two stories of a round" (relative: Relative, seed: Int) {
  for name in neighbors {
    expect stories(relative, seed).count(told => told.beats.any(it => it.text.contains(name))) <= 1
  }
}
