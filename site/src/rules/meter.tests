const first = Turn { coin: :copper, activity: :gossip }
const second = Turn { coin: :brass, activity: :silence }

// A meter whose ten-second coin went in at 500 ms.
fn started() -> Meter {
  var meter = Meter([first, second])
  meter.press(500)
  meter
}

fn figures(meter: Meter) -> List<(Int, Int, Int?)> {
  meter.charges.map(charge => (charge.used_ms, charge.wasted_ms, charge.felt_ms()))
}

test "an early coin wastes the rest of the last one, and a goodbye ends the call" {
  var meter = started()
  meter.press(8734)
  meter.press(28_733)
  expect figures(meter) == [(8234, 1766, 10_000), (19_999, 1, 20_000)]
  expect meter.line == :ended and meter.paid_ms == 30_000
}

test "the line dies on the very millisecond" {
  var meter = started()
  meter.tick(10_499)
  expect meter.line == :open(first, 500)
  meter.press(10_500)
  expect meter.line == :dead(first) and meter.purse == [second]
  meter.tell_operator(3000)
  meter.tell_operator(5000)
  expect figures(meter) == [(10_000, 0, 7000)] and meter.line == :wants_coin
}

test "a double press takes one coin" {
  var meter = started()
  meter.press(1499)
  expect meter == started()
}

test "leaving the tab wastes the whole coin, and earns one spare" {
  var meter = started()
  meter.leave_tab()
  meter.leave_tab()
  expect figures(meter) == [(0, 10_000, none)] and meter.purse == [second, first]
}

test "hanging up says nothing about felt time" {
  var early = started(), late = started()
  early.hang_up(4500)
  late.hang_up(99_000)
  expect figures(early) == [(4000, 6000, none)]
  expect figures(late) == [(10_000, 0, none)]
}

test "hanging up on the last coin does nothing, even if the meter hasn't seen it run out" {
  var meter = started()
  meter.press(9500)
  meter.hang_up(each(9500, 29_499, 29_500))
  meter.tick(29_500)
  meter.hang_up(30_000)
  meter.tell_operator(2000)
  expect figures(meter) == [(9000, 1000, 10_000), (20_000, 0, 18_000)] and meter.line == :ended
}

type Move = press | tick | answer(u16) | leave

test "however a call goes, each coin that was dealt is played once" (moves: List<(Move, u16)>) {
  dealt: List<Turn> = [first, second, Turn { coin: :silver, activity: :questions }]
  var meter = Meter(dealt), now = 0
  for (move, delay) in moves {
    now += delay
    match move {
      :press => meter.press(now)
      :tick => meter.tick(now)
      :answer(thought_left_ms) => meter.tell_operator(thought_left_ms)
      :leave => meter.leave_tab()
    }

    var ended = copy meter
    ended.hang_up(now)
    if ended.purse.is_empty() {
      ended.tick(now + 20_000)
      ended.tell_operator(0)
    }

    expect ended.line == :ended
    played = ended.charges.filter(it => it.ending != :voided).map(it => it.turn)
    for turn in dealt { expect (played + ended.purse).count(it => it == turn) == 1 }
  }
}
