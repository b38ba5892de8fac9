fn last_words(talk: Conversation) -> Text { talk.transcript.last()?.text else "" }

type Step = turn_to(Activity) | go_on | reply(u8)

test "whatever the caller does, no pause is like either of the two before it" (
  relative: Relative,
  seed: Int,
  steps: List<Step>,
) {
  var talk = Conversation(relative, seed), pauses: List<Int> = [0, 0]
  for step in steps {
    match step {
      :turn_to(activity) => talk.turn_to(activity)
      :go_on => talk.go_on()
      :reply(_) if talk.replies.is_empty() => continue
      :reply(choice) => talk.reply(choice % talk.replies.size)
    }

    expect pauses[pauses.size - 2..].all(earlier => (earlier - talk.pause_ms).abs() >= 400)
    pauses.push(talk.pause_ms)
  }
}

test "the relative never runs out of things to say" {
  var talk = Conversation(each(Relative.dot, Relative.len, Relative.monty), 7)
  for turn in 0..90 {
    talk.turn_to(Activity.all[turn % 3])
    for _ in 0..6 {
      talk.go_on()
      talk.reply(0)
    }
  }

  expect talk.transcript.size > 500 and talk.transcript.all(said => not said.text.is_blank())
}

test "a silence has one noise and long waits, and is apologized for afterward" (seed: Int) {
  var talk = Conversation(:len, seed)
  talk.turn_to(:silence)
  errands = Relative.len.manner().errands
  errand = errands.first_where(it => last_words(talk).ends_with(it.excuse)) else panic("no excuse")
  talk.reply(0)
  for _ in 0..5 {
    expect talk.pause_ms >= 4500
    talk.go_on()
  }

  expect talk.transcript[1..].map(said => said.text) == ["Hello?", errand.noise]
  talk.turn_to(:gossip)
  expect last_words(talk).starts_with(errand.apology)
}

test "a question stays open through the nagging, and is marked once" (seed: Int) {
  var talk = Conversation(:dot, seed)
  talk.turn_to(:questions)
  talk.go_on()
  offered = talk.replies
  talk.go_on()
  expect Relative.dot.manner().nags.has(last_words(talk)) and talk.replies == offered

  talk.reply(1)
  talk.reply(1)
  expect (talk.right_answers, talk.wrong_answers) == match offered[1].reaction {
    :praise => (1, 0)
    :correction(_) => (0, 1)
    else => (0, 0)
  }
}

test "an interrupted story picks up where it stopped" (seed: Int) {
  var talk = Conversation(:monty, seed)
  talk.turn_to(:gossip)
  talk.go_on()
  rest = talk.stories[0]
  talk.turn_to(:questions)
  talk.turn_to(:gossip)
  expect last_words(talk) == "Where was I? Oh yes, {rest.topic}."
  talk.go_on()
  expect last_words(talk) == rest.beats[0].text
}
