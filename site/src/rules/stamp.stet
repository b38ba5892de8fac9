// What the exchange stamps across a bill, which goes by a majority of the coins that were judged.
import ./bill { Bill }
import ./bill_lines { tally }
import ./well_timed { WellTimed }

pub fn stamp_for(bill: Bill) -> Text {
  judged = WellTimed(bill).judged
  if judged < 3 { return "Wrong number?" }
  if 2 * tally(bill, :well_timed) > judged { return "Speaking clock" }
  if 2 * tally(bill, :early) > judged { return "Itchy fingers" }
  if 2 * tally(bill, :cut_off) > judged { return "Carried away" }
  "Only human"
}
