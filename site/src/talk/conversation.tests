fn last_words(talk: Conversation) -> Text { talk.transcript.last()?.text else "" }

type Step = turn_to(Activity) | go_on | reply(u8)

test "whatever the caller does, no pause is like either of the two before it" (
  relative: Relative,
  seed: Int,
  steps: List<Step>,
) {
  var talk = Conversation(relative, seed), pauses: List<Int> = [0, 0]
  for step in steps {
    match step {
      :turn_to(activity) => talk.turn_to(activity)
      :go_on => talk.go_on()
      :reply(_) if talk.replies.is_empty() => continue
      :reply(choice) => talk.reply(choice % talk.replies.size)
    }

    expect pauses[pauses.size - 2..].all(earlier => (earlier - talk.pause_ms).abs() >= 400)
    pauses.push(talk.pause_ms)
  }
}

test "the relative never runs out of things to say" {
  var talk = Conversation(each(Relative.dot, Relative.len, Relative.monty), 7)
  for turn in 0..90 {
    talk.turn_to(Activity.all[turn % 3])
    for _ in 0..6 {
      talk.go_on()
      talk.reply(0)
    }
  }

  expect talk.transcript.size > 500 and talk.transcript.all(said => not said.text.is_blank())
}

test "a silence has one noise and long waits, and is apologized for afterward" (seed: Int) {
  var talk = Conversation(:len, seed)
  talk.turn_to(:silence)
  errands = Relative.len.manner().errands
  errand = errands.first_where(it => last_words(talk).ends_with(it.excuse)) else panic("no excuse")
  talk.reply(0)
  for _ in 0..5 {
    expect talk.pause_ms >= 4500
    talk.go_on()
  }

  expect talk.transcript[1..].map(said => said.text) == ["Hello?", errand.noise]
  talk.turn_to(:gossip)
  expect last_words(talk).starts_with(errand.apology)
}

test "a question stays open through the nagging, and is marked once" (seed: Int) {
  var talk = Conversation(:dot, seed)
  talk.turn_to(:questions)
  talk.go_on()
  offered = talk.replies
  talk.go_on()
  expect Relative.dot.manner().nags.has(last_words(talk)) and talk.replies == offered

  talk.reply(1)
  talk.reply(1)
  expect (talk.right_answers, talk.wrong_answers) == match offered[1].reaction {
    :praise => (1, 0)
    :correction(_) => (0, 1)
    else => (0, 0)
  }
}

test "an interrupted story picks up where it stopped" (seed: Int) {
  var talk = Conversation(:monty, seed)
  talk.turn_to(:gossip)
  talk.go_on()
  place = talk.progress.broken_off() else panic("no story was begun")
  story = talk.story_at(place)
  expect last_words(talk) == story.beats[0].text
  talk.turn_to(:questions)
  talk.turn_to(:gossip)
  expect last_words(talk) == "Where was I? Oh yes, {story.topic}."
  talk.go_on()
  expect last_words(talk) == story.beats[1].text
}

// A call that carries on from this many lines of gossip.
fn later_call(relative: Relative, seed: Int, lines_heard: Int) -> Conversation {
  var rng = random.new(seed), progress = Progress(), talk = Conversation(relative, seed)
  for _ in 0..lines_heard { _ = progress.hear_line(edit rng) }
  talk.catch_up(progress)
  talk
}

test "a detail is asked about only as it was last heard in this call" (
  relative: Relative,
  seed: Int,
  lines_heard: u8,
) {
  var talk = later_call(relative, seed, lines_heard), answers = Map<Text, Text>()
  var questions = Set<Text>(), asked = 0
  if talk.progress.broken_off() is some(place) {
    for beat in talk.story_at(place).beats {
      if beat.quiz is some(quiz) { questions.add(quiz.question) }
    }
  }

  talk.turn_to(:gossip)
  for _ in 0..40 {
    var (progress, rng) = (copy talk.progress, copy talk.rng)
    place = progress.hear_line(edit rng)
    talk.go_on()
    quiz = talk.story_at(place).beats[place.line].quiz else continue
    expect last_words(talk).contains(quiz.answer)
    questions.add(quiz.question)
    answers[quiz.question] = quiz.answer
  }

  for _ in 0..80 {
    talk.turn_to(:questions)
    talk.go_on()
    if not questions.has(last_words(talk)) { continue }
    right = talk.replies.first_where(reply => reply.reaction == :praise)
    expect right?.text == answers.get(last_words(talk))
    asked += 1
  }

  expect asked > 0
}

// When each line after a coin's lead-in comes. A caller who replies does so at once, which adds no
// noise of their own.
fn line_times(edit talk: Conversation, activity: Activity, is_replying: Bool) -> List<Int> {
  talk.turn_to(activity)
  var times = List<Int>(), now = 0
  for _ in 0..14 {
    if is_replying { talk.reply(0) }
    now += talk.pause_ms
    said_before = talk.transcript.size
    talk.go_on()
    if talk.transcript.size > said_before { times.push(now) }
  }

  times
}

// The line times of 2,000 coins, which either each open a call or all come in one long call.
fn coins_heard(
  relative: Relative,
  activity: Activity,
  is_replying: Bool,
  is_opening: Bool,
) -> List<List<Int>> {
  var talk = Conversation(relative, 0), coins = List<List<Int>>()
  for seed in 0..2000 {
    if is_opening { talk = Conversation(relative, seed) }
    coins.push(line_times(edit talk, activity, is_replying))
  }

  coins
}

// The standard deviation, as a share of the mean.
fn spread(times: [Int]) -> F64 {
  mean = F64(times.sum()) / F64(times.size)
  (F64(times.sum(ms => ms * ms)) / F64(times.size) - mean * mean).sqrt() / mean
}

// The largest share of these times that could be well timed, for a coin of any length up to 20 s.
fn best_hit_rate(times: [Int]) -> F64 {
  ends = List.filled_by(100, i => 200 * (i + 1))
  hits = ends.map(end => times.count(ms => 85 * end <= 100 * ms <= 100 * end))
  F64(hits.max() else 0) / F64(times.size)
}

// An inner clock with 18% noise times about 35% of its coins well.
test "counting a coin's lines is no better than an inner clock with 18% noise" {
  activity = each(Activity.gossip, Activity.questions, Activity.silence)
  relative = each(Relative.dot, Relative.len, Relative.monty)
  coins = coins_heard(relative, activity, each(false, true), each(false, true))
  for line in 0..coins[0].size {
    times = coins.map(it => it[line])
    if times.all(ms => ms > 20_000) { break }  // No coin lasts that long.
    expect spread(times) >= 0.18
    expect best_hit_rate(times) <= 0.35
  }
}

test "the pauses keep to no cycle" {
  var talk = Conversation(:dot, 7), pauses = List<Int>()
  talk.turn_to(each(Activity.gossip, Activity.questions))
  is_replying = each(false, true)
  for _ in 0..500 {
    if is_replying { talk.reply(0) }
    pauses.push(talk.pause_ms)
    talk.go_on()
  }

  for period in 1..=12 {
    var repeats = 0
    for i in period..pauses.size {
      if 10 * (pauses[i] - pauses[i - period]).abs() <= pauses[i] { repeats += 1 }
    }

    expect 3 * repeats <= pauses.size
  }
}

test "even at the slowest pace, the shortest coin gets past its lead-in" {
  relative = each(Relative.dot, Relative.len, Relative.monty)
  activity = each(Activity.gossip, Activity.questions)
  for seed in 0..500 {
    var talk = later_call(relative, seed, seed % 3)  // Two in three begin with a reminder.
    if seed % 2 == 0 { talk.turn_to(:silence) }      // The lead-in then starts with an apology.
    talk.turn_to(activity)
    expect talk.pause_ms <= 8000
  }
}
