// An itemized bill, with its lines, its totals and its verdict.
import fields
import json { Json }
import ../talk/relatives { Relative }
import ./charge { Charge }
import ./inner_clock { reading_of }
import ./meter { Meter }
import ./purse { Activity }

// All that a bill is drawn from.
pub data Bill {
  relative: Relative,
  charges: List<Charge>,
  right_answers: Int,
  wrong_answers: Int,
  is_finished: Bool,
}

pub Bill is Json

pub proof fn a_saved_bill_reads_back(bill: Bill) {
  claim json.try_decode<Bill>(json.encode(bill)) == bill
}

// A call that hasn't ended is billed up to its last reading.
pub fn Bill.new(meter: Meter, relative: Relative, right_answers: Int, wrong_answers: Int) -> Bill {
  claim result.is_finished == (meter.line == :ended) and result.relative == relative
  claim result.right_answers == right_answers and result.wrong_answers == wrong_answers
  claim if result.is_finished { result.charges == meter.charges }
  claim result.charges.is_prefix_of(meter.charges)
  claim every i in result.charges.size..meter.charges.size { reading_of(meter.charges[i]) is none }
  claim if not result.is_finished and result.charges.last() is some(last) {
    reading_of(last) is not none
  }

  is_finished = meter.line == :ended
  last_reading = meter.charges.find_last_where(charge => reading_of(charge) is not none)
  size = if is_finished { meter.charges.size } else { last_reading.map(at => at + 1) else 0 }
  Bill { relative, charges: meter.charges[..size], right_answers, wrong_answers, is_finished }
}

pub fn Bill.used_ms(self) -> Int { @charges.sum(charge => charge.used_ms) }
pub fn Bill.wasted_ms(self) -> Int { @charges.sum(charge => charge.wasted_ms) }
pub fn Bill.paid_ms(self) -> Int { @charges.sum(charge => charge.turn.coin.ms()) }

pub proof fn the_bill_adds_up(bill: Bill, meter: Meter) {
  claim bill.used_ms() + bill.wasted_ms() == bill.paid_ms()
  claim bill.used_ms() == bill.charges.sum(charge => charge.used_ms)
  claim if meter.line == :ended and bill.charges == meter.charges {
    bill.paid_ms() == meter.paid_ms
  }
}

// A coin is well timed if no more than this much of it was wasted.
pub const well_timed_percent = 15

pub table Timing | label: Str {
  well_timed     | "well timed"
  early          | "early"
  cut_off        | "cut off"
  voided         | "void"
  hung_up        | "hung up"
}

fn timing_of(charge: Charge) -> Timing {
  claim (result == :well_timed)
    == (charge.ending == :in_time and charge.used_ms >= 850 * charge.turn.coin.seconds)
  claim (result == :cut_off) == (charge.ending is :cut_off(_) | :cut_off_unanswered)
  claim (result == :voided) == (charge.ending == :voided)
  claim (result == :hung_up) == (charge.ending == :hung_up)

  match charge.ending {
    :in_time if 100 * charge.wasted_ms <= well_timed_percent * charge.turn.coin.ms() => :well_timed
    :in_time => :early
    :cut_off(_) | :cut_off_unanswered => :cut_off
    :voided => :voided
    :hung_up => :hung_up
  }
}

pub data Item {
  number: Int,
  activity: Activity,
  timing: Timing,
  paid_ms: Int,
  used_ms: Int,
  wasted_ms: Int,
  felt_ms: Int?,
}

pub Item is fields.Fields

pub fn itemize(charges: [Charge]) -> List<Item> {
  claim result.size == charges.size
  claim every i, charge in charges {
    item = result[i]
    item.number == i + 1
      and item.activity == charge.turn.activity
      and item.timing == timing_of(charge)
      and item.paid_ms == 1000 * charge.turn.coin.seconds
      and item.used_ms == charge.used_ms
      and item.wasted_ms == charge.wasted_ms
      and item.felt_ms == charge.felt_ms()
  }

  List.filled_by(charges.size, i => item_for(charges[i], i + 1))
}

fn item_for(charge: Charge, number: Int) -> Item {
  claim result.used_ms + result.wasted_ms == result.paid_ms

  Item {
    number,
    activity: charge.turn.activity,
    timing: timing_of(charge),
    paid_ms: charge.turn.coin.ms(),
    used_ms: charge.used_ms,
    wasted_ms: charge.wasted_ms,
    felt_ms: charge.felt_ms(),
  }
}

pub fn tally(items: [Item], timing: Timing) -> Int { items.count(item => item.timing == timing) }

// The player didn't mistime a void or a hung-up coin, so those aren't judged.
pub fn judged_count(items: [Item]) -> Int {
  items.count(item => item.timing is :well_timed | :early | :cut_off)
}

pub proof fn well_timed_is_out_of_the_coins_played_out(charges: [Charge]) {
  claim tally(itemize(charges), :well_timed)
    == charges.count(it => it.ending == :in_time and it.used_ms >= 850 * it.turn.coin.seconds)
  claim judged_count(itemize(charges)) == charges.count(it => it.ending is not :voided | :hung_up)
}

pub proof fn void_and_hung_up_coins_change_neither_figure(charges: [Charge], others: [Charge]) {
  require others == charges.filter(it => it.ending is not :voided | :hung_up)
  claim tally(itemize(charges), :well_timed) == tally(itemize(others), :well_timed)
  claim judged_count(itemize(charges)) == judged_count(itemize(others))

  well_timed_is_out_of_the_coins_played_out(charges)
  well_timed_is_out_of_the_coins_played_out(others)
}

// The two figures of "Well timed" as a share, to the nearest percent.
pub fn well_timed_share(items: [Item]) -> Int? {
  claim (result is none) == (judged_count(items) == 0)
  claim if result is some(percent) {
    2 * (percent * judged_count(items) - 100 * tally(items, :well_timed)).abs()
      <= judged_count(items)
  }

  judged = judged_count(items)
  if judged == 0 { return none }
  (200 * tally(items, :well_timed) + judged) / (2 * judged)
}

// One kind of talk, or two that tie, and the time that was wasted on each.
pub data CostliestTalk { activities: List<Activity>, wasted_ms: Int }

// The sum of "Wasted" on a talk's lines that are marked "well timed" or "early".
spec fn cost_of(items: [Item], talk: Activity) -> Int {
  items.sum(it => {
    is_counted = it.activity == talk and (it.timing == :well_timed or it.timing == :early)
    if is_counted { it.wasted_ms } else { 0 }
  })
}

spec fn has_three_readings_each(charges: [Charge]) -> Bool {
  every talk: Activity {
    charges.count(it => it.turn.activity == talk and reading_of(it) is not none) >= 3
  }
}

// The talk on which the player's own timing wasted the most. There's none if it's too soon to
// compare them, or if all three tie.
pub fn costliest_talk(charges: [Charge]) -> CostliestTalk? {
  spec lines = itemize(charges)
  spec is_tied = cost_of(lines, :gossip) == cost_of(lines, :questions)
    and cost_of(lines, :questions) == cost_of(lines, :silence)
  claim (result is not none) == (has_three_readings_each(charges) and not is_tied)
  claim if result is some(talk) {
    every activity: Activity {
      cost_of(lines, activity) <= talk.wasted_ms
        and talk.activities.has(activity) == (cost_of(lines, activity) == talk.wasted_ms)
    }
  }

  claim if result is some(talk) {
    talk.activities is [_] | [:gossip, :questions] | [:gossip, :silence] | [:questions, :silence]
  }

  if not inner_clock.can_compare(inner_clock.readings_of(charges)) { return none }

  items = itemize(charges)
  most_ms = try Activity.all.map(activity => wasted_on(items, activity)).max()
  activities = Activity.all.filter(activity => wasted_on(items, activity) == most_ms)
  if activities.size == Activity.all.size { return none }
  CostliestTalk { activities, wasted_ms: most_ms }
}

fn wasted_on(items: [Item], activity: Activity) -> Int {
  claim result == cost_of(items, activity)

  items
    .filter(item => item.activity == activity and item.timing is :well_timed | :early)
    .sum(item => item.wasted_ms)
}

// The same sum, from the coins that the lines were made of.
spec fn cost_in(charges: [Charge], talk: Activity) -> Int {
  charges.sum(it => {
    is_counted = it.turn.activity == talk and it.ending == :in_time
    if is_counted { it.wasted_ms } else { 0 }
  })
}

proof fn lines_cost_what_their_coins_did(charges: [Charge], talk: Activity) {
  claim cost_of(itemize(charges), talk) == cost_in(charges, talk) >= 0
}

// No talk is blamed until each has three coins that were pressed in time or told to the operator,
// and so never beside "It's too soon to compare".
pub proof fn no_talk_is_blamed_too_soon(charges: [Charge]) {
  require costliest_talk(charges) is not none
  claim every talk: Activity {
    charges.count(it => it.turn.activity == talk and it.ending is :in_time | :cut_off(_)) >= 3
  }

  claim inner_clock.compare(inner_clock.readings_of(charges)) is not none
}

// No talk is blamed for nothing, or for more than the bill says was wasted in all.
pub proof fn the_costliest_talk_is_part_of_the_waste(bill: Bill) {
  claim if costliest_talk(bill.charges) is some(talk) {
    0 < talk.wasted_ms and talk.activities.size * talk.wasted_ms <= bill.wasted_ms()
  }

  charges = bill.charges

  // No talk costs less than nothing, and no coin counts toward two of them.
  prove every talk: Activity {
    cost_of(itemize(charges), talk) == cost_in(charges, talk) >= 0
  } by {
    lines_cost_what_their_coins_did(charges, talk)
  }

  prove cost_in(charges, :gossip) + cost_in(charges, :questions) + cost_in(charges, :silence)
    <= bill.wasted_ms()
}

// A cut-off coin can help to make up the readings, but has no other say.
pub proof fn only_coins_pressed_in_time_decide_the_costliest_talk(
  charges: [Charge],
  others: [Charge],
) {
  require charges.filter(it => it.ending == :in_time) == others.filter(it => it.ending == :in_time)
  require has_three_readings_each(charges) == has_three_readings_each(others)
  claim costliest_talk(charges) == costliest_talk(others)

  prove every talk: Activity {
    cost_of(itemize(charges), talk) == cost_of(itemize(others), talk)
  } by {
    lines_cost_what_their_coins_did(charges, talk)
    lines_cost_what_their_coins_did(others, talk)
    prove cost_in(charges, talk) == cost_in(charges.filter(it => it.ending == :in_time), talk)
    prove cost_in(others, talk) == cost_in(others.filter(it => it.ending == :in_time), talk)
  }
}

// What the exchange stamps across the bill.
pub fn verdict(items: [Item]) -> Text {
  (good, early, late) = (tally(items, :well_timed), tally(items, :early), tally(items, :cut_off))
  judged = judged_count(items)
  if judged < 3 { return "Wrong number?" }
  if 2 * good > judged { return "Speaking clock" }
  if 2 * early > judged { return "Itchy fingers" }
  if 2 * late > judged { return "Carried away" }
  "Only human"
}

// Nothing is rounded, so the printed columns add up exactly.
pub fn seconds_text(ms: Size) -> Text { "{ms / 1000}.{(ms % 1000).zero_pad(3)}" }
