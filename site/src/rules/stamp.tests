import ./sample_coins { bill_of, early, good, late, voided }

test "the stamp goes to a majority of the coins that were judged" {
  expect stamp_for(bill_of([good, good, voided])) == "Wrong number?"
  expect stamp_for(bill_of([good, good, late, voided, voided])) == "Speaking clock"
  expect stamp_for(bill_of([early, early, good])) == "Itchy fingers"
  expect stamp_for(bill_of([late, late, good])) == "Carried away"
  expect stamp_for(bill_of([good, good, early, late])) == "Only human"
}
