// A call's bill as it's saved, and its totals. All else on it is worked out from this: its lines in
// bill_lines.stet, and the rest in well_timed.stet, costliest_talk.stet and stamp.stet.
import json { Json }
import ../talk/relatives { Relative }
import ./charge { Charge }
import ./inner_clock { Reading, reading_of }
import ./meter { Meter }

// All that a bill is drawn from.
pub data Bill {
  relative: Relative,
  charges: List<Charge>,
  right_answers: Int,
  wrong_answers: Int,
  is_finished: Bool,
}

pub Bill is Json

pub proof fn a_saved_bill_reads_back(bill: Bill) {
  claim json.try_decode<Bill>(json.encode(bill)) == bill
}

// A call that hasn't ended is billed up to its last reading.
pub fn Bill.new(meter: Meter, relative: Relative, right_answers: Int, wrong_answers: Int) -> Bill {
  claim result.is_finished == (meter.line == :ended) and result.relative == relative
  claim result.right_answers == right_answers and result.wrong_answers == wrong_answers
  claim if result.is_finished { result.charges == meter.charges }
  claim result.charges.is_prefix_of(meter.charges)
  claim every i in result.charges.size..meter.charges.size { reading_of(meter.charges[i]) is none }
  claim if not result.is_finished and result.charges.last() is some(last) {
    reading_of(last) is not none
  }

  is_finished = meter.line == :ended
  last_reading = meter.charges.find_last_where(charge => reading_of(charge) is not none)
  size = if is_finished { meter.charges.size } else { last_reading.map(at => at + 1) else 0 }
  Bill { relative, charges: meter.charges[..size], right_answers, wrong_answers, is_finished }
}

pub fn Bill.readings(self) -> List<Reading> { inner_clock.readings_of(@charges) }

pub fn Bill.used_ms(self) -> Int { @charges.sum(charge => charge.used_ms) }
pub fn Bill.wasted_ms(self) -> Int { @charges.sum(charge => charge.wasted_ms) }
pub fn Bill.paid_ms(self) -> Int { @charges.sum(charge => charge.turn.coin.ms()) }

pub proof fn the_bill_adds_up(bill: Bill, meter: Meter) {
  claim bill.used_ms() + bill.wasted_ms() == bill.paid_ms()
  claim bill.used_ms() == bill.charges.sum(charge => charge.used_ms)
  claim if meter.line == :ended and bill.charges == meter.charges {
    bill.paid_ms() == meter.paid_ms
  }
}
