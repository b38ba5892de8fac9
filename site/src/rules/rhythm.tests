test "lines of the same length don't add up to a steady time" (seed: Int) {
  var rng = random.new(seed), rhythm = Rhythm(), totals = List<Int>()
  for _ in 0..300 {
    var total = 0
    for _ in 0..3 { total += rhythm.next_pause(2000, edit rng) }
    expect 6000 <= total <= 16_800
    totals.push(total)
  }

  totals.sort()
  expect totals[284] - totals[15] > 2000
}
