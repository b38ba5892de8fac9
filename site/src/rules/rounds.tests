fn hear_story(edit progress: Progress, edit rng: Rng) -> Place {
  first = progress.hear_line(edit rng)
  for line in 1..4 {
    expect progress.hear_line(edit rng) == Place { ..first, line }
  }

  expect first.line == 0
  first
}

test "each round has all eight stories, and none follows itself" (seed: Int) {
  var rng = random.new(seed), progress = Progress(), told = List<Int>(), seeds = Set<Int>()
  for count in 1..=40 {
    place = hear_story(edit progress, edit rng)
    expect told.last() != some(Int(place.story)) and progress.heard_count() == min(count, 8)
    told.push(place.story)
    seeds.add(place.seed)
    expect seeds.size == count.ceil_div(8)
  }

  for round in told.chunks(8) { expect round.sorted() == [0, 1, 2, 3, 4, 5, 6, 7] }
}

test "a new round can begin with any story but the last, and has a fresh order" {
  var rng = random.new(1), progress = Progress(), orders = Set<List<Int>>()
  var joins = Set<(Int, Int)>(), last = 0
  for round in 0..500 {
    var order = List<Int>()
    for _ in 0..8 { order.push(hear_story(edit progress, edit rng).story) }
    if round > 0 { joins.add((last, order[0])) }
    last = order[7]
    orders.add(order)
  }

  expect joins.size == 8 * 7 and orders.size > 480
}
