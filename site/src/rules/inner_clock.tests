import random { Rng }
import ./meter { Meter }

// Readings in which a real minute felt like each of these numbers of seconds.
fn felt(gossip: [Int], questions: [Int], silence: [Int]) -> List<Reading> {
  during(:gossip, gossip) + during(:questions, questions) + during(:silence, silence)
}

fn during(activity: Activity, minutes: [Int]) -> List<Reading> {
  minutes.map(seconds => Reading { activity, felt_ms: seconds * 100, real_ms: 6000 })
}

test "nothing is compared while one activity is short of readings" {
  expect compare([]) is none
  expect compare(felt([50, 51, 52, 53, 54], [60, 61], [70, 71, 72, 73])) is none
}

test "each estimate is a median, and is measured from the mean of the three" {
  found = compare(felt([600, 58, 63], [40, 50, 46, 90], [99, 70, 100])) else panic("too few")
  expect found.estimates.map(it => it.minute_ms) == [63_000, 48_000, 99_000]
  expect found.usual_ms == 70_000
  expect found.estimates.map(it => found.stretch_percent(it)) == [-10, -31, 41]
  expect found.longest.activity == :silence and found.shortest.activity == :questions
}

test "one call can give a hint, and it takes a second to show a pattern" {
  call = felt([60, 61, 62], [50, 51, 52], [80, 81, 82])
  expect compare(call)?.evidence == :hint
  expect compare(call + call)?.evidence == :pattern
}

test "a score of exactly 2.8 is a pattern, and one of 2.79 is a hint" {
  gossip = [50, 51, 52, 53, 54, 55, 56, 57, 58]
  questions = [60, 61, 62]

  // Silence leads gossip by 42 of 45 pairs, and then by 58 of 72.
  expect compare(felt(gossip, questions, [57, 80, 81, 82, 83]))?.evidence == :pattern
  expect compare(felt(gossip, questions, [52, 58, 80, 81, 82, 83, 84, 85]))?.evidence == :hint
}

test "a score that just misses a pattern is no hint, unless the three differ overall" {
  questions = List.filled(10, 30) + List.filled(10, 100)
  readings = felt([58, 59, 60, 61, 62, 68], questions, [67, 70, 71, 72, 73, 74])
  expect compare(readings)?.evidence == :could_be_chance  // The score is 2.72.
}

test "ties, tiny gaps and overlapping readings could be chance" {
  expect compare(felt([60, 60, 60], [60, 60, 60], [60, 60, 60]))?.evidence == :could_be_chance
  expect compare(felt([60, 60, 60], [60, 60, 60], [61, 61, 61]))?.evidence == :could_be_chance
  expect compare(felt([40, 60, 90], [45, 65, 85], [50, 70, 80]))?.evidence == :could_be_chance
}

test "a player whom no activity affects is seldom told of a pattern" {
  for count in [6, 15] {
    var rng = random.new(count), patterns = 0
    for _ in 0..1000 {
      noise = List.filled_by(3 * count, _ => rng.between(45, 90))
      readings = felt(noise[..count], noise[count..2 * count], noise[2 * count..])
      if compare(readings)?.evidence == :pattern { patterns += 1 }
    }

    expect patterns <= 20
  }
}

test "an estimate has half of its own activity's readings on either side" (extra: List<Reading>) {
  readings = felt([0, 0, 0], [0, 0, 0], [0, 0, 0]) + extra
  found = compare(readings) else panic("too few")
  for estimate in found.estimates {
    own = readings.filter(it => it.activity == estimate.activity)
    expect 2 * own.count(it => it.minute_ms() <= estimate.minute_ms) >= own.size
    expect 2 * own.count(it => it.minute_ms() >= estimate.minute_ms) >= own.size
    expect found.stretch_percent(estimate) >= -100
  }
}

// A call by a player who aims at 90% of each coin, with 18% noise on each wait. `waits` is
// how long they wait in each activity, as a multiple of their usual wait.
fn noisy_call(waits: [F64], edit rng: Rng) -> List<Reading> {
  var meter = Meter(purse.deal(edit rng)), now = 0
  meter.press(now)
  while meter.line is :open(turn, _) {
    aim_ms = 0.9 * F64(turn.coin.ms()) * waits[Int(turn.activity)]
    waited_ms = (aim_ms * (1.0 + 0.18 * rng.normal())).to_int_clamped(1000, 60_000)
    now += waited_ms
    meter.press(now)
    if meter.line is :dead(_) {
      meter.tell_operator((waited_ms - turn.coin.ms() + 500) / 1000 * 1000)
      meter.press(now)
    }
  }

  readings_of(meter.charges)
}

// What a thousand such players are told, once they've each made this many calls.
fn findings_after(calls: Int, waits: [F64]) -> List<Comparison> {
  var rng = random.new(calls)
  List.filled_by(1000, _ => {
    var readings = List<Reading>()
    for _ in 0..calls { readings.append(noisy_call(waits, edit rng)) }
    compare(readings) else panic("too few")
  })
}

test "about one unaffected player in ten is told of anything, and one in a hundred of a pattern" {
  findings = findings_after(each(1, 2, 5), [1.0, 1.0, 1.0])
  expect findings.count(it => it.evidence != :could_be_chance) <= 125
  expect findings.count(it => it.evidence == :pattern) <= 20
}

// Whether such a player is ever told of a pattern, if they look after each of this many calls.
fn is_ever_told_of_pattern(calls: Int, waits: [F64], edit rng: Rng) -> Bool {
  var readings = List<Reading>()
  for _ in 0..calls {
    readings.append(noisy_call(waits, edit rng))
    if compare(readings)?.evidence == :pattern { return true }
  }

  false
}

test "fewer than one unaffected player in ten is ever told of a pattern in twenty calls" {
  var rng = random.new(20)
  told = List.filled_by(1000, _ => is_ever_told_of_pattern(20, [1.0, 1.0, 1.0], edit rng))
  expect told.count(it => it) < 100
}

test "a player who waits 20% more in questions, and 20% less in silence, is usually told so" {
  for (calls, evidence, least) in [
    (1, Evidence.hint, 500),
    (3, Evidence.pattern, 750),
    (4, Evidence.pattern, 900),
  ] {
    told = findings_after(calls, [1.0, 1.2, 0.8]).filter(it => it.evidence == evidence)
    named = told.map(it => (it.longest.activity, it.shortest.activity))
    expect told.size >= least
    expect 10 * named.count(it => it == (:silence, :questions)) >= 8 * told.size
    expect not named.has((:questions, :silence))
  }
}

test "when only one activity affects a player, the pair that's named has that one in it" {
  affected = each(Activity.gossip, Activity.questions, Activity.silence)
  waits = Activity.all.map(activity => if activity == affected { 0.75 } else { 1.0 })
  told = findings_after(3, waits).filter(it => it.evidence != :could_be_chance)
  expect told.size >= 800
  expect 100 * told.count(it => it.longest.activity == affected) >= 99 * told.size
}

// For a player whom nothing affects, every order is as likely as any other, whatever their noise.
// The 168 was worked out apart from this code, by the textbook's formulas.
test "of all the orders that one call's readings can have, a tenth hint and none is a pattern" {
  var found = List<Evidence>()
  for code in 0..3.pow(9) {
    readings = List.filled_by(9, rank => {
      Reading {
        activity: Activity.all[code / 3.pow(rank) % 3],
        felt_ms: 5000 + 500 * rank,
        real_ms: 6000,
      }
    })

    if compare(readings) is some(comparison) { found.push(comparison.evidence) }
  }

  expect found.size == 1680 and found.count(it => it == :hint) == 168 and not found.has(:pattern)
}
