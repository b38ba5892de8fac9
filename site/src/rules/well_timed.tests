import ./sample_coins { early, good, late, voided }

test "the share of well timed coins is rounded, and leaves out void ones" {
  expect well_timed_share(itemize([good, good, late, voided])) == 67
  expect well_timed_share(itemize([good, early, late])) == 33
  expect well_timed_share(itemize([good] + List.filled(7, early))) == 13
  expect well_timed_share(itemize([voided])) is none
}
