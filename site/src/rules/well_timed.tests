import ./sample_coins { bill_of, early, good, late, voided }

test "the share of well timed coins is rounded, and leaves out void ones" {
  expect WellTimed(bill_of([good, good, late, voided])).percent() == 67
  expect WellTimed(bill_of([good, early, late])).percent() == 33
  expect WellTimed(bill_of([good] + List.filled(7, early))).percent() == 13
  expect WellTimed(bill_of([voided])).percent() is none
}
