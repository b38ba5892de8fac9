// What became of one coin. Every time here is in whole milliseconds.
import json { Json }
import ./purse { Turn }

pub type Ending =
  // The player dropped the next coin, or said goodbye, while the line was still open.
  | in_time
  // The line died, and the player told the operator how long they thought they had left.
  | cut_off(thought_left_ms: Size)
  // The line died, and the player hung up on the operator.
  | cut_off_unanswered
  | voided
  | hung_up

pub type Charge {
  pub readonly turn: Turn,
  pub readonly ending: Ending,
  pub readonly used_ms: Int,
  pub readonly wasted_ms: Int,
}
  // Each millisecond that the coin bought is either used or wasted.
  claim @used_ms >= 0 and @wasted_ms >= 0
  claim @used_ms + @wasted_ms == @turn.coin.ms()
  // A void coin is all wasted, and one that ran out is all used.
  claim if @ending == :voided { @used_ms == 0 }
  claim if @ending is :cut_off(_) | :cut_off_unanswered { @wasted_ms == 0 }

pub Charge is Json

pub fn Charge.new(turn: Turn, ending: Ending, used_ms: Int) -> Charge {
  proved require 0 <= used_ms <= turn.coin.ms()
  proved require if ending == :voided { used_ms == 0 }
  proved require if ending is :cut_off(_) | :cut_off_unanswered { used_ms == turn.coin.ms() }
  claim result.turn == turn and result.ending == ending and result.used_ms == used_ms

  Charge { turn, ending, used_ms, wasted_ms: turn.coin.ms() - used_ms }
}

// How much time the player believed had passed, when `used_ms` really had. To reach for the next
// coin is to say that this one feels spent.
pub fn Charge.felt_ms(self) -> Int? {
  claim (result is none) == (@ending is :voided | :hung_up | :cut_off_unanswered)
  claim if @ending == :in_time { result == 1000 * @turn.coin.seconds }
  claim if @ending is :cut_off(left_ms) { result == max(1000 * @turn.coin.seconds - left_ms, 0) }

  // An early player is never told that time flew, nor a late one that it dragged.
  claim if result is some(felt_ms) and @ending == :in_time { felt_ms >= @used_ms }
  claim if result is some(felt_ms) and @ending is :cut_off(_) { 0 <= felt_ms <= @used_ms }

  match @ending {
    :in_time => @turn.coin.ms()
    :cut_off(thought_left_ms) => max(@turn.coin.ms() - thought_left_ms, 0)
    :cut_off_unanswered | :voided | :hung_up => none
  }
}
