import random

// Readings in which a real minute felt like each of these numbers of seconds.
fn felt(gossip: [Int], questions: [Int], silence: [Int]) -> List<Reading> {
  during(:gossip, gossip) + during(:questions, questions) + during(:silence, silence)
}

fn during(activity: Activity, minutes: [Int]) -> List<Reading> {
  minutes.map(seconds => Reading { activity, felt_ms: seconds * 100, real_ms: 6000 })
}

test "nothing is compared while one activity is short of readings" {
  expect compare([]) is none
  expect compare(felt([50, 51, 52, 53, 54], [60, 61], [70, 71, 72, 73])) is none
}

test "each estimate is a median, and is measured from the mean of the three" {
  found = compare(felt([600, 58, 63], [40, 50, 46, 90], [99, 70, 100])) else panic("too few")
  expect found.estimates.map(it => it.minute_ms) == [63_000, 48_000, 99_000]
  expect found.usual_ms == 70_000
  expect found.estimates.map(it => found.stretch_percent(it)) == [-10, -31, 41]
  expect found.longest.activity == :silence and found.shortest.activity == :questions
}

test "one call can give a hint, and it takes a second to show a pattern" {
  call = felt([60, 61, 62], [50, 51, 52], [80, 81, 82])
  expect compare(call)?.evidence == :hint
  expect compare(call + call)?.evidence == :pattern
}

test "ties, tiny gaps and overlapping readings could be chance" {
  expect compare(felt([60, 60, 60], [60, 60, 60], [60, 60, 60]))?.evidence == :could_be_chance
  expect compare(felt([60, 60, 60], [60, 60, 60], [61, 61, 61]))?.evidence == :could_be_chance
  expect compare(felt([40, 60, 90], [45, 65, 85], [50, 70, 80]))?.evidence == :could_be_chance
}

test "a player whom no activity affects is seldom told of a pattern" {
  for count in [6, 15] {
    var rng = random.new(count), patterns = 0
    for _ in 0..1000 {
      noise = List.filled_by(3 * count, _ => rng.between(45, 90))
      readings = felt(noise[..count], noise[count..2 * count], noise[2 * count..])
      if compare(readings)?.evidence == :pattern { patterns += 1 }
    }

    expect patterns <= 50
  }
}

test "an estimate has half of its own activity's readings on either side" (extra: List<Reading>) {
  readings = felt([0, 0, 0], [0, 0, 0], [0, 0, 0]) + extra
  found = compare(readings) else panic("too few")
  for estimate in found.estimates {
    own = readings.filter(it => it.activity == estimate.activity)
    expect 2 * own.count(it => it.minute_ms() <= estimate.minute_ms) >= own.size
    expect 2 * own.count(it => it.minute_ms() >= estimate.minute_ms) >= own.size
    expect found.stretch_percent(estimate) >= -100
  }
}
