import ./charge { Ending }
import ./purse { Turn }

const turn = Turn { coin: :copper, activity: :gossip }
const good = Charge(turn, :in_time, 8500)
const early = Charge(turn, :in_time, 8499)
const late = Charge(turn, :cut_off(0), 10_000)
const voided = Charge(turn, :voided, 0)

expect seconds_text(0) == "0.000" and seconds_text(12_045) == "12.045"

test "the verdict goes to a majority of the coins that were judged" {
  expect verdict(itemize([good, good, voided])) == "Wrong number?"
  expect verdict(itemize([good, good, late, voided, voided])) == "Speaking clock"
  expect verdict(itemize([early, early, good])) == "Itchy fingers"
  expect verdict(itemize([late, late, good])) == "Carried away"
  expect verdict(itemize([good, good, early, late])) == "Only human"
}

test "a bill stops at the last reading until its call has ended" {
  var meter = Meter([turn, turn, turn])
  meter.press(0)
  meter.leave_tab()
  expect Bill(meter, :dot, 0, 0).charges.is_empty()

  meter.press(1000)
  meter.press(9500)
  meter.leave_tab()
  so_far = Bill(meter, :dot, 0, 0)
  expect so_far.charges == [voided, good] and not so_far.is_finished
  expect (so_far.used_ms(), so_far.wasted_ms(), so_far.paid_ms()) == (8500, 11_500, 20_000)

  meter.hang_up(12_000)
  whole = Bill(meter, :dot, 0, 0)
  expect whole.charges == [voided, good, voided] and whole.is_finished and whole.paid_ms() == 30_000
}

test "the share of well timed coins is rounded, and leaves out void ones" {
  expect well_timed_share(itemize([good, good, late, voided])) == 67
  expect well_timed_share(itemize([good, early, late])) == 33
  expect well_timed_share(itemize([good] + List.filled(7, early))) == 13
  expect well_timed_share(itemize([voided])) is none
}

fn wasting(activity: Activity, ms: u8) -> Charge {
  Charge(Turn { coin: :copper, activity }, :in_time, 10_000 - Int(ms))
}

// Coins of each talk that are readings, and waste nothing.
fn cut_off(count: Size) -> List<Charge> {
  Activity.all.flat_map(activity => {
    List.filled(count, Charge(Turn { coin: :copper, activity }, :cut_off(0), 10_000))
  })
}

test "the costliest talk is found for every order and tie of three sums" {
  (gossip, questions, silence) = (u8(each(0..3)), u8(each(0..3)), u8(each(0..3)))
  charges = [wasting(:silence, silence), wasting(:questions, questions), wasting(:gossip, gossip)]
  var named = List<Activity>()
  if gossip >= questions and gossip >= silence { named.push(:gossip) }
  if questions >= gossip and questions >= silence { named.push(:questions) }
  if silence >= gossip and silence >= questions { named.push(:silence) }
  found = costliest_talk(charges + cut_off(2))
  if gossip == questions and questions == silence {
    expect found is none
  } else {
    most = max(gossip, max(questions, silence))
    expect found == CostliestTalk { activities: named, wasted_ms: most }
  }
}

test "the costliest talk leaves out void and hung-up coins, and needs no press for the other kinds" {
  uncounted = cut_off(3) + [voided, late, Charge(turn, :hung_up, 1)]
  expect costliest_talk([]) is none and costliest_talk(uncounted) is none
  expect costliest_talk(uncounted + [wasting(:silence, 1)])
    == CostliestTalk { activities: [:silence], wasted_ms: 1 }
}

test "a void, hung-up or unanswered coin isn't the third reading that a talk needs" {
  short = each(Activity.all)
  charges = cut_off(2) + Activity.all.filter(it => it != short).map(it => wasting(it, 1))
  third = Turn { coin: :copper, activity: short }
  for (ending, used_ms) in [(Ending.voided, 0), (:hung_up, 1), (:cut_off_unanswered, 10_000)] {
    expect costliest_talk(charges + [Charge(third, ending, used_ms)]) is none
  }

  expect costliest_talk(charges + [wasting(short, 2)])
    == CostliestTalk { activities: [short], wasted_ms: 2 }
}
