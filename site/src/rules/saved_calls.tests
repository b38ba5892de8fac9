import ./charge { Charge }
import ./purse { Turn }

type Line = Int where 0 <= it < 4

fn call_with(id: Int, charges: [Charge], is_finished: Bool = false) -> BilledCall {
  bill = Bill { relative: :dot, charges, right_answers: 0, wrong_answers: 0, is_finished }
  BilledCall { id, at: Clock.now(), bill }
}

fn coin(used_ms: Int) -> Charge {
  if not (0 <= used_ms <= 10_000) { panic("a copper coin lasts ten seconds") }
  Charge(Turn { coin: :copper, activity: :gossip }, :in_time, used_ms)
}

// There are only two different readings, so calls often begin alike.
test "calls that take turns each keep their own readings" (coins: [(Line, Bool); 12]) {
  var made: List<List<Charge>> = [[], [], [], []], saved = List<SavedCall>()
  for (line, is_early) in coins {
    made[line].push(coin(if is_early { 5000 } else { 10_000 }))
    record(edit saved, call_with(line, made[line]))
  }

  expect saved.size == made.count(call => not call.is_empty())
  for call in saved {
    expect call is :billed(kept) and call.readings() == inner_clock.readings_of(made[kept.id])
  }
}

test "a call takes the place of the oldest only once, and its finished bill is final" {
  var saved = List.filled(20, SavedCall.earlier([]))
  finished = call_with(7, [coin(5000), coin(6000)], is_finished: true)
  for call in [call_with(7, [coin(5000)]), finished, call_with(7, [coin(1000)])] {
    record(edit saved, call)
  }

  expect saved == List.filled(19, SavedCall.earlier([])) + [SavedCall.billed(finished)]
}
