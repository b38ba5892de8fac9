// The kind of talk on which a bill's time was most wasted.
import ./bill { Bill }
import ./bill_lines { Item, itemize }
import ./charge { Charge }
import ./inner_clock { reading_of }
import ./purse { Activity }

// One kind of talk, or two that tie, and the time that was wasted on each.
pub data CostliestTalk { activities: List<Activity>, wasted_ms: Int }

// The sum of "Wasted" on a talk's lines that are marked "well timed" or "early".
spec fn cost_of(items: [Item], activity: Activity) -> Int {
  items.sum(it => {
    is_counted = it.activity == activity and (it.timing == :well_timed or it.timing == :early)
    if is_counted { it.wasted_ms } else { 0 }
  })
}

spec fn has_three_readings_each(charges: [Charge]) -> Bool {
  every activity: Activity {
    charges.count(it => it.turn.activity == activity and reading_of(it) is not none) >= 3
  }
}

// The talk on which the player's own timing wasted the most. There's none if it's too soon to
// compare them, or if all three tie.
pub fn costliest_talk(bill: Bill) -> CostliestTalk? {
  spec lines = itemize(bill)
  spec is_tied = cost_of(lines, :gossip) == cost_of(lines, :questions)
    and cost_of(lines, :questions) == cost_of(lines, :silence)
  claim (result is not none) == (has_three_readings_each(bill.charges) and not is_tied)
  claim if result is some(costliest) {
    every activity: Activity {
      cost_of(lines, activity) <= costliest.wasted_ms
        and costliest.activities.has(activity) == (cost_of(lines, activity) == costliest.wasted_ms)
    }
  }

  claim if result is some(costliest) {
    costliest.activities is [_]
      | [:gossip, :questions]
      | [:gossip, :silence]
      | [:questions, :silence]
  }

  if not inner_clock.can_compare(bill.readings()) { return none }

  items = itemize(bill)
  most_ms = try Activity.all.map(activity => wasted_on(items, activity)).max()
  activities = Activity.all.filter(activity => wasted_on(items, activity) == most_ms)
  if activities.size == Activity.all.size { return none }
  CostliestTalk { activities, wasted_ms: most_ms }
}

fn wasted_on(items: [Item], activity: Activity) -> Int {
  claim result == cost_of(items, activity)

  items
    .filter(item => item.activity == activity and item.timing is :well_timed | :early)
    .sum(item => item.wasted_ms)
}

// The same sum, from the coins that the lines were made of.
spec fn cost_in(charges: [Charge], activity: Activity) -> Int {
  charges.sum(it => {
    is_counted = it.turn.activity == activity and it.ending == :in_time
    if is_counted { it.wasted_ms } else { 0 }
  })
}

proof fn lines_cost_what_their_coins_did(bill: Bill, activity: Activity) {
  claim cost_of(itemize(bill), activity) == cost_in(bill.charges, activity) >= 0
}

// No talk is blamed until each has three coins that were pressed in time or told to the operator,
// and so never beside "It's too soon to compare".
pub proof fn no_talk_is_blamed_too_soon(bill: Bill) {
  require costliest_talk(bill) is not none
  claim every activity: Activity {
    bill.charges.count(it => it.turn.activity == activity and it.ending is :in_time | :cut_off(_))
      >= 3
  }

  claim inner_clock.compare(inner_clock.readings_of(bill.charges)) is not none
}

// No talk is blamed for nothing, or for more than the bill says was wasted in all.
pub proof fn the_costliest_talk_is_part_of_the_waste(bill: Bill) {
  claim if costliest_talk(bill) is some(costliest) {
    0 < costliest.wasted_ms and costliest.activities.size * costliest.wasted_ms <= bill.wasted_ms()
  }

  charges = bill.charges

  // No talk costs less than nothing, and no coin counts toward two of them.
  prove every activity: Activity {
    cost_of(itemize(bill), activity) == cost_in(charges, activity) >= 0
  } by {
    lines_cost_what_their_coins_did(bill, activity)
  }

  prove cost_in(charges, :gossip) + cost_in(charges, :questions) + cost_in(charges, :silence)
    <= bill.wasted_ms()
}

// A cut-off coin can help to make up the readings, but has no other say.
pub proof fn only_coins_pressed_in_time_decide_the_costliest_talk(bill: Bill, other: Bill) {
  require bill.charges.filter(it => it.ending == :in_time)
    == other.charges.filter(it => it.ending == :in_time)
  require has_three_readings_each(bill.charges) == has_three_readings_each(other.charges)
  claim costliest_talk(bill) == costliest_talk(other)

  (charges, others) = (bill.charges, other.charges)
  prove every activity: Activity {
    cost_of(itemize(bill), activity) == cost_of(itemize(other), activity)
  } by {
    lines_cost_what_their_coins_did(bill, activity)
    lines_cost_what_their_coins_did(other, activity)
    prove cost_in(charges, activity)
      == cost_in(charges.filter(it => it.ending == :in_time), activity)
    prove cost_in(others, activity) == cost_in(others.filter(it => it.ending == :in_time), activity)
  }
}
