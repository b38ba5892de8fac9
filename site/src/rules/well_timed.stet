// "Well timed 7 of 9", on a bill and in the list of bills, and its share in their chart.
import ./bill { Bill }
import ./bill_lines { tally }

// How many coins were well timed, out of those that were judged.
pub data WellTimed { count: Size, judged: Size }

// The player didn't mistime a void or a hung-up coin, so those aren't judged.
pub fn WellTimed.new(bill: Bill) -> WellTimed {
  claim result.count
    == bill.charges.count(it => it.ending == :in_time and it.used_ms >= 850 * it.turn.coin.seconds)
  claim result.judged == bill.charges.count(it => it.ending is not :voided | :hung_up)

  count = tally(bill, :well_timed)
  WellTimed { count, judged: count + tally(bill, :early) + tally(bill, :cut_off) }
}

pub proof fn void_and_hung_up_coins_change_neither_figure(bill: Bill, other: Bill) {
  require other.charges == bill.charges.filter(it => it.ending is not :voided | :hung_up)
  claim WellTimed(bill).count == WellTimed(other).count
  claim WellTimed(bill).judged == WellTimed(other).judged
}

pub fn WellTimed.text(self) -> Text { "{@count} of {@judged}" }

// The two figures as a share, to the nearest percent.
pub fn WellTimed.percent(self) -> Int? {
  claim (result is none) == (@judged == 0)
  claim if result is some(percent) { 2 * (percent * @judged - 100 * @count).abs() <= @judged }

  if @judged == 0 { return none }
  (200 * @count + @judged) / (2 * @judged)
}
