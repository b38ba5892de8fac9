type Caller = Int where 0 <= it < 4

// There are only two different readings, so calls often begin alike.
test "calls that take turns each keep their own readings" (coins: [(Caller, Bool); 12]) {
  var made: List<List<Reading>> = [[], [], [], []], saved = List<List<Reading>>()
  for (caller, is_early) in coins {
    edit call = made[caller]
    real_ms = if is_early { 5000 } else { 10_000 }
    call.push(Reading { activity: :gossip, felt_ms: 10_000, real_ms })
    record(edit saved, call)
  }

  expect saved.size == made.count(call => not call.is_empty())
  for call in saved {
    expect saved.count(it => it == call) == made.count(it => it == call)
  }
}
