// "Well timed 7 of 9", on a bill and in the list of bills, and its share in their chart.
import ./bill_lines { Item, itemize, tally }
import ./charge { Charge }

// The player didn't mistime a void or a hung-up coin, so those aren't judged.
pub fn judged_count(items: [Item]) -> Int {
  items.count(item => item.timing is :well_timed | :early | :cut_off)
}

pub proof fn well_timed_is_out_of_the_coins_played_out(charges: [Charge]) {
  claim tally(itemize(charges), :well_timed)
    == charges.count(it => it.ending == :in_time and it.used_ms >= 850 * it.turn.coin.seconds)
  claim judged_count(itemize(charges)) == charges.count(it => it.ending is not :voided | :hung_up)
}

pub proof fn void_and_hung_up_coins_change_neither_figure(charges: [Charge], others: [Charge]) {
  require others == charges.filter(it => it.ending is not :voided | :hung_up)
  claim tally(itemize(charges), :well_timed) == tally(itemize(others), :well_timed)
  claim judged_count(itemize(charges)) == judged_count(itemize(others))

  well_timed_is_out_of_the_coins_played_out(charges)
  well_timed_is_out_of_the_coins_played_out(others)
}

// The two figures of "Well timed" as a share, to the nearest percent.
pub fn well_timed_share(items: [Item]) -> Int? {
  claim (result is none) == (judged_count(items) == 0)
  claim if result is some(percent) {
    2 * (percent * judged_count(items) - 100 * tally(items, :well_timed)).abs()
      <= judged_count(items)
  }

  judged = judged_count(items)
  if judged == 0 { return none }
  (200 * tally(items, :well_timed) + judged) / (2 * judged)
}
