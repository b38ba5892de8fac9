import ./purse { Turn }

const turn = Turn { coin: :copper, activity: :gossip }
const good = Charge(turn, :in_time, 8500)
const early = Charge(turn, :in_time, 8499)
const late = Charge(turn, :cut_off(0), 10_000)
const voided = Charge(turn, :voided, 0)

expect seconds_text(0) == "0.000" and seconds_text(12_045) == "12.045"

test "the verdict goes to a majority of the coins that were judged" {
  expect verdict(itemize([good, good, voided])) == "Wrong number?"
  expect verdict(itemize([good, good, late, voided, voided])) == "Speaking clock"
  expect verdict(itemize([early, early, good])) == "Itchy fingers"
  expect verdict(itemize([late, late, good])) == "Carried away"
  expect verdict(itemize([good, good, early, late])) == "Only human"
}
