import ./charge { Ending }
import ./purse { Turn }
import ./sample_coins { bill_of, late, turn, voided }

fn wasting(activity: Activity, ms: u8) -> Charge {
  Charge(Turn { coin: :copper, activity }, :in_time, 10_000 - Int(ms))
}

// Coins of each talk that are readings, and waste nothing.
fn cut_off(count: Size) -> List<Charge> {
  Activity.all.flat_map(activity => {
    List.filled(count, Charge(Turn { coin: :copper, activity }, :cut_off(0), 10_000))
  })
}

test "the costliest talk is found for every order and tie of three sums" {
  (gossip, questions, silence) = (u8(each(0..3)), u8(each(0..3)), u8(each(0..3)))
  charges = [wasting(:silence, silence), wasting(:questions, questions), wasting(:gossip, gossip)]
  var named = List<Activity>()
  if gossip >= questions and gossip >= silence { named.push(:gossip) }
  if questions >= gossip and questions >= silence { named.push(:questions) }
  if silence >= gossip and silence >= questions { named.push(:silence) }
  found = costliest_talk(bill_of(charges + cut_off(2)))
  if gossip == questions and questions == silence {
    expect found is none
  } else {
    most = max(gossip, max(questions, silence))
    expect found == CostliestTalk { activities: named, wasted_ms: most }
  }
}

test "the costliest talk leaves out void and hung-up coins, and needs no press for the other kinds" {
  uncounted = cut_off(3) + [voided, late, Charge(turn, :hung_up, 1)]
  expect costliest_talk(bill_of([])) is none and costliest_talk(bill_of(uncounted)) is none
  expect costliest_talk(bill_of(uncounted + [wasting(:silence, 1)]))
    == CostliestTalk { activities: [:silence], wasted_ms: 1 }
}

test "a void, hung-up or unanswered coin isn't the third reading that a talk needs" {
  short = each(Activity.all)
  charges = cut_off(2) + Activity.all.filter(it => it != short).map(it => wasting(it, 1))
  third = Turn { coin: :copper, activity: short }
  for (ending, used_ms) in [(Ending.voided, 0), (:hung_up, 1), (:cut_off_unanswered, 10_000)] {
    expect costliest_talk(bill_of(charges + [Charge(third, ending, used_ms)])) is none
  }

  expect costliest_talk(bill_of(charges + [wasting(short, 2)]))
    == CostliestTalk { activities: [short], wasted_ms: 2 }
}
