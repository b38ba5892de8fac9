import random

fn dealt(seed: Int) -> List<Turn> {
  var rng = random.new(seed)
  deal(edit rng)
}

test "every activity gets every coin exactly once" (seed: Int) {
  turns = dealt(seed)
  expect turns.size == 9
  for coin in Coin.all {
    for activity in Activity.all { expect turns.has(Turn { coin, activity }) }
  }
}

test "the activity changes with every coin, and each round has all three" (seed: Int) {
  activities = dealt(seed).map(turn => turn.activity)
  for i in 1..activities.size { expect activities[i] != activities[i - 1] }
  for round in activities.chunks(3) { expect Set.of(round).size == 3 }
}

test "a call can open with any coin and any activity" {
  expect Set.of(List.filled_by(200, seed => dealt(seed)[0])).size == 9
}
