// The phone's meter, which the player never sees. `now` is a steady clock's time in milliseconds.
import ./charge { Charge, Ending }
import ./inner_clock { reading_of }
import ./purse { Turn }

// A second press this soon after a coin is a slip of the finger, so the slot ignores it.
const slot_busy_ms = 1000

pub type Line =
  | wants_coin
  | open(turn: Turn, since: Size)
  // The coin has run out, and the operator is asking how long the player thought was left.
  | dead(turn: Turn)
  | ended

// The time that's been paid for, and isn't on the bill yet.
spec fn unbilled_ms(line: Line) -> Int {
  match line {
    :open(turn, _) | :dead(turn) => turn.coin.ms()
    :wants_coin | :ended => 0
  }
}

pub type Meter {
  pub readonly purse: List<Turn>,
  pub readonly line: Line,
  pub readonly charges: List<Charge> = [],
  pub readonly paid_ms: Int = 0,
}
  // No paid millisecond is lost, or counted twice.
  claim @paid_ms
    == @charges.sum(charge => charge.used_ms)
      + @charges.sum(charge => charge.wasted_ms)
      + unbilled_ms(@line)
  // The phone never asks for a coin that the player hasn't got.
  claim if @line == :wants_coin { not @purse.is_empty() }
  // However a call ends, a player who has dropped every coin gets the last one's reading.
  claim if @line == :ended and @purse.is_empty() and @charges.last() is some(last) {
    reading_of(last) is not none
  }

pub fn Meter.new(purse: [Turn]) -> Meter {
  claim result.purse == purse and result.charges.is_empty() and result.paid_ms == 0
  claim (result.line == :wants_coin) == not purse.is_empty()

  Meter { purse, line: resting_line(purse) }
}

fn resting_line(purse: [Turn]) -> Line {
  if purse.is_empty() { :ended } else { :wants_coin }
}

// Kills the line if its coin has run out.
pub fn Meter.tick(edit self, now: Size) {
  claim identical(self, Meter { ..old self, line: @line })
  claim @line == match old @line {
    :open(turn, since) if now >= since + 1000 * turn.coin.seconds => Line.dead(turn)
    else => old @line
  }

  if @line is :open(turn, since) and now - since >= turn.coin.ms() { @line = :dead(turn) }
}

// Drops the next coin, which forfeits what's left of the last. With an empty purse, it says
// goodbye.
pub fn Meter.press(edit self, now: Size) {
  claim if old @line is :open(turn, since) {
    if now - since >= turn.coin.ms() {
      // A late press saves nothing and costs nothing, even if it comes before the tick.
      @line == :dead(turn) and @purse == old @purse and @charges == old @charges
    } else if now - since < 1000 {
      identical(self, old self)
    } else {
      // A press in time adds one line to the bill, and takes the next coin if there is one.
      @charges == old @charges + [Charge(turn, :in_time, now - since)]
        and if old @purse.is_empty() { @line == :ended } else { @purse == (old @purse)[1..] }
    }
  }

  // A wanted coin leaves the purse, and isn't billed yet. No other closed line takes one.
  claim if old @line == :wants_coin { @purse == (old @purse)[1..] and @charges == old @charges }
  claim if old @line is :dead(_) | :ended { identical(self, old self) }

  // A coin that leaves the purse always opens the line, and its time starts then.
  claim if @purse != old @purse {
    @purse == (old @purse)[1..]
      and @line == :open((old @purse)[0], now)
      and @paid_ms == old @paid_ms + 1000 * (old @purse)[0].coin.seconds
  } else {
    @paid_ms == old @paid_ms
  }

  // A phone that wants a coin never refuses one.
  claim @line != :wants_coin

  @tick(now)
  if @line is :open(turn, since) and now - since >= slot_busy_ms {
    @settle(Charge(turn, :in_time, now - since))
  }

  if @line == :wants_coin {
    turn = @purse.remove(0)
    @paid_ms += turn.coin.ms()
    @line = :open(turn, now)
  }
}

// Bills a dead coin as all used, with the player's answer. The call goes on if any coins are left.
pub fn Meter.tell_operator(edit self, thought_left_ms: Size) {
  claim @purse == old @purse and @paid_ms == old @paid_ms
  claim if old @line is :dead(turn) {
    @charges == old @charges + [Charge(turn, :cut_off(thought_left_ms), turn.coin.ms())]
      and @line == if @purse.is_empty() { Line.ended } else { Line.wants_coin }
  } else {
    identical(self, old self)
  }

  if @line is :dead(turn) {
    @settle(Charge(turn, :cut_off(thought_left_ms), turn.coin.ms()))
  }
}

// Voids the running coin. A spare for the same activity goes to the end of the purse.
pub fn Meter.leave_tab(edit self) {
  claim if old @line is :open(turn, _) {
    @charges == old @charges + [Charge(turn, :voided, 0)]
      and @purse == old @purse + [turn]
      and @line == :wants_coin
  } else {
    identical(self, old self)
  }

  if @line is :open(turn, _) {
    @purse.push(turn)
    @settle(Charge(turn, :voided, 0))
  }
}

// The last coin has to be played out, since its reading is the one that completes the set.
pub fn Meter.can_hang_up(self) -> Bool { not @purse.is_empty() }

pub fn Meter.hang_up(edit self, now: Size) {
  claim if old @purse.is_empty() { identical(self, old self) } else { @line == :ended }
  claim @paid_ms == old @paid_ms and @purse == old @purse

  // A running coin is billed for the time that has passed, and one that has run out for all of it.
  claim @purse.is_empty() or match old @line {
    :open(turn, since) if now - since < turn.coin.ms() =>
      @charges == old @charges + [Charge(turn, :hung_up, max(now - since, 0))]
    :open(turn, _) | :dead(turn) =>
      @charges == old @charges + [Charge(turn, :cut_off_unanswered, turn.coin.ms())]
    :wants_coin | :ended => @charges == old @charges
  }

  if not @can_hang_up() { return }

  @tick(now)
  match @line {
    :open(turn, since) => @settle(Charge(turn, :hung_up, max(now - since, 0)))
    :dead(turn) => @settle(Charge(turn, :cut_off_unanswered, turn.coin.ms()))
    :wants_coin | :ended => {}
  }

  @line = :ended
}

fn Meter.settle(edit self, charge: Charge) {
  proved require charge.turn.coin.ms() == unbilled_ms(@line)
  proved require if @purse.is_empty() { reading_of(charge) is not none }

  @charges.push(charge)
  @line = resting_line(@purse)
}
