// Coins for the tests of a bill's rules to share.
import ./bill { Bill }
import ./charge { Charge }
import ./purse { Turn }

pub const turn = Turn { coin: :copper, activity: :gossip }
pub const good = Charge(turn, :in_time, 8500)
pub const early = Charge(turn, :in_time, 8499)
pub const late = Charge(turn, :cut_off(0), 10_000)
pub const voided = Charge(turn, :voided, 0)

pub fn bill_of(charges: [Charge]) -> Bill {
  Bill { relative: :dot, charges, right_answers: 0, wrong_answers: 0, is_finished: true }
}
