import ./bill_lines { itemize }
import ./sample_coins { early, good, late, voided }

test "the verdict goes to a majority of the coins that were judged" {
  expect verdict(itemize([good, good, voided])) == "Wrong number?"
  expect verdict(itemize([good, good, late, voided, voided])) == "Speaking clock"
  expect verdict(itemize([early, early, good])) == "Itchy fingers"
  expect verdict(itemize([late, late, good])) == "Carried away"
  expect verdict(itemize([good, good, early, late])) == "Only human"
}
