import ./bill_lines { Item, tally }
import ./well_timed { judged_count }

// What the exchange stamps across the bill.
pub fn verdict(items: [Item]) -> Text {
  (good, early, late) = (tally(items, :well_timed), tally(items, :early), tally(items, :cut_off))
  judged = judged_count(items)
  if judged < 3 { return "Wrong number?" }
  if 2 * good > judged { return "Speaking clock" }
  if 2 * early > judged { return "Itchy fingers" }
  if 2 * late > judged { return "Carried away" }
  "Only human"
}
