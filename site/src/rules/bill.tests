import ./sample_coins { good, turn, voided }

test "a bill stops at the last reading until its call has ended" {
  var meter = Meter([turn, turn, turn])
  meter.press(0)
  meter.leave_tab()
  expect Bill(meter, :dot, 0, 0).charges.is_empty()

  meter.press(1000)
  meter.press(9500)
  meter.leave_tab()
  so_far = Bill(meter, :dot, 0, 0)
  expect so_far.charges == [voided, good] and not so_far.is_finished
  expect (so_far.used_ms(), so_far.wasted_ms(), so_far.paid_ms()) == (8500, 11_500, 20_000)

  meter.hang_up(12_000)
  whole = Bill(meter, :dot, 0, 0)
  expect whole.charges == [voided, good, voided] and whole.is_finished and whole.paid_ms() == 30_000
}
