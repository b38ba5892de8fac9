// What became of one coin. Every time here is in whole milliseconds.
import ./purse { Turn }

pub type Ending =
  // The player dropped the next coin, or said goodbye, while the line was still open.
  | in_time
  // The line died, and the player told the operator how long they thought they had left.
  | cut_off(thought_left_ms: Size)
  // The line died, and the player hung up on the operator.
  | cut_off_unanswered
  | voided
  | hung_up

pub type Charge {
  pub readonly turn: Turn,
  pub readonly ending: Ending,
  pub readonly used_ms: Int,
  pub readonly wasted_ms: Int,
}
  // Each millisecond that the coin bought is either used or wasted.
  claim @used_ms >= 0 and @wasted_ms >= 0
  claim @used_ms + @wasted_ms == @turn.coin.ms()

pub fn Charge.new(turn: Turn, ending: Ending, used_ms: Int) -> Charge {
  proved require 0 <= used_ms <= turn.coin.ms()
  claim result.turn == turn and result.ending == ending and result.used_ms == used_ms

  Charge { turn, ending, used_ms, wasted_ms: turn.coin.ms() - used_ms }
}

// How much time the player believed had passed, when `used_ms` really had. To reach for the next
// coin is to say that this one feels spent.
pub fn Charge.felt_ms(self) -> Int? {
  claim if @ending == :voided { result is none }

  match @ending {
    :in_time => @turn.coin.ms()
    :cut_off(thought_left_ms) => max(@turn.coin.ms() - thought_left_ms, 0)
    :cut_off_unanswered | :voided | :hung_up => none
  }
}
