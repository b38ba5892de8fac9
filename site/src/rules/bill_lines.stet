// A bill has a line for each coin, with its figures and how it was timed.
import fields
import ./bill { Bill }
import ./charge { Charge }
import ./purse { Activity }

// A coin is well timed if no more than this much of it was wasted.
pub const well_timed_percent = 15

pub table Timing | label: Str {
  well_timed     | "well timed"
  early          | "early"
  cut_off        | "cut off"
  voided         | "void"
  hung_up        | "hung up"
}

fn timing_of(charge: Charge) -> Timing {
  claim (result == :well_timed)
    == (charge.ending == :in_time and charge.used_ms >= 850 * charge.turn.coin.seconds)
  claim (result == :cut_off) == (charge.ending is :cut_off(_) | :cut_off_unanswered)
  claim (result == :voided) == (charge.ending == :voided)
  claim (result == :hung_up) == (charge.ending == :hung_up)

  match charge.ending {
    :in_time if 100 * charge.wasted_ms <= well_timed_percent * charge.turn.coin.ms() => :well_timed
    :in_time => :early
    :cut_off(_) | :cut_off_unanswered => :cut_off
    :voided => :voided
    :hung_up => :hung_up
  }
}

pub data Item {
  number: Int,
  activity: Activity,
  timing: Timing,
  paid_ms: Int,
  used_ms: Int,
  wasted_ms: Int,
  felt_ms: Int?,
}

pub Item is fields.Fields

pub fn itemize(bill: Bill) -> List<Item> {
  claim result.size == bill.charges.size
  claim every i, charge in bill.charges {
    item = result[i]
    item.number == i + 1
      and item.activity == charge.turn.activity
      and item.timing == timing_of(charge)
      and item.paid_ms == 1000 * charge.turn.coin.seconds
      and item.used_ms == charge.used_ms
      and item.wasted_ms == charge.wasted_ms
      and item.felt_ms == charge.felt_ms()
  }

  List.filled_by(bill.charges.size, i => item_for(bill.charges[i], i + 1))
}

fn item_for(charge: Charge, number: Int) -> Item {
  claim result.used_ms + result.wasted_ms == result.paid_ms

  Item {
    number,
    activity: charge.turn.activity,
    timing: timing_of(charge),
    paid_ms: charge.turn.coin.ms(),
    used_ms: charge.used_ms,
    wasted_ms: charge.wasted_ms,
    felt_ms: charge.felt_ms(),
  }
}

// How many of the bill's lines are marked with this timing.
pub fn tally(bill: Bill, timing: Timing) -> Int {
  claim result == itemize(bill).count(item => item.timing == timing)

  bill.charges.count(charge => timing_of(charge) == timing)
}
