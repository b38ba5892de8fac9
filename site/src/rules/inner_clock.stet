// Estimates how fast the player's inner clock ran during each activity.
import json { Json }
import ./charge { Charge }
import ./purse { Activity }

// How many readings each activity needs before any is compared with another.
pub const several = 3

// A gap between two activities' felt minutes that's smaller than this isn't worth a mention.
const least_gap_ms = 2000

// No coin lasts a minute, so saved readings that are longer than that are damaged.
type FeltMs = Int where 0 <= it <= 60_000
type RealMs = Int where 1 <= it <= 60_000

pub data Reading { activity: Activity, felt_ms: FeltMs, real_ms: RealMs }
pub Reading is Json

// How long a real minute would have felt at this pace.
pub fn Reading.minute_ms(self) -> Int {
  claim result * @real_ms <= 60_000 * @felt_ms < (result + 1) * @real_ms

  @felt_ms * 60_000 / @real_ms
}

pub fn readings_of(charges: [Charge]) -> List<Reading> {
  claim every activity: Activity {
    result.count(it => it.activity == activity)
      == charges.count(it => it.turn.activity == activity and reading_of(it) is not none)
  }

  claim every reading in result {
    any charge in charges { reading_of(charge) == reading }
  }

  claim every charge in charges {
    if reading_of(charge) is some(reading) { result.has(reading) }
  }

  charges.filter_map(reading_of)
}

pub fn reading_of(charge: Charge) -> Reading? {
  claim if charge.ending is :voided | :hung_up | :cut_off_unanswered { result is none }
  claim if charge.ending is :in_time | :cut_off(_) and charge.used_ms > 0 { result is not none }
  claim if result is some(reading) {
    reading.activity == charge.turn.activity
      and reading.real_ms == charge.used_ms
      and charge.felt_ms() == some(Int(reading.felt_ms))
  }

  Reading {
    activity: charge.turn.activity,
    felt_ms: try FeltMs.of(try charge.felt_ms()),
    real_ms: try RealMs.of(charge.used_ms),
  }
}

pub fn count_of(readings: [Reading], activity: Activity) -> Int {
  readings.count(reading => reading.activity == activity)
}

pub fn can_compare(readings: [Reading]) -> Bool {
  Activity.all.all(activity => count_of(readings, activity) >= several)
}

// `minutes_ms` has each reading's felt minute, shortest first, and `minute_ms` is their median.
pub data Estimate { key activity: Activity, minute_ms: Int, minutes_ms: List<Int> }

// It has its own activity's readings and no others, and lies midway between the middle ones.
spec fn Estimate.is_median_of(self, readings: [Reading]) -> Bool {
  own = readings.filter(it => it.activity == @activity).map(it => it.minute_ms())
  own.size > 0
    and @minutes_ms.size == own.size
    and is_permutation(@minutes_ms, own)
    and every i in 1..own.size { @minutes_ms[i - 1] <= @minutes_ms[i] }
    and @minute_ms
      == if own.size % 2 == 1 {
        @minutes_ms[own.size / 2]
      } else {
        (@minutes_ms[own.size / 2 - 1] + @minutes_ms[own.size / 2]) / 2
      }
}

pub type Evidence = could_be_chance | hint | pattern

pub data Comparison {
  estimates: List<Estimate>,
  // The mean of the estimates. Measuring from here cancels out a habit of pressing early to be
  // safe.
  usual_ms: Int,
  longest: Estimate,
  shortest: Estimate,
  // How surely `longest` differs from `shortest`. Neither is tested against the one between them.
  evidence: Evidence,
}

pub fn compare(readings: [Reading]) -> Comparison? {
  claim (result is not none)
    == every activity: Activity { readings.count(reading => reading.activity == activity) >= 3 }
  claim if result is some(found) {
    found.estimates.size == 3 and every i, estimate in found.estimates {
      Int(estimate.activity) == i and estimate.is_median_of(readings)
    }
  }

  claim if result is some(found) {
    found.usual_ms == found.estimates.sum(it => it.minute_ms) / 3
  }

  // The activities that are named are those that felt longest and shortest.
  claim if result is some(found) {
    found.estimates.has(found.shortest)
      and found.estimates.has(found.longest)
      and every estimate in found.estimates {
        found.shortest.minute_ms <= estimate.minute_ms <= found.longest.minute_ms
      }
  }

  // A hint or a pattern never sets an activity against itself, or against one that felt the same.
  claim if result is some(found) and found.evidence != :could_be_chance {
    found.longest.minute_ms >= found.shortest.minute_ms + 2000
  }

  if not can_compare(readings) { return none }

  estimates = Activity.all.map(activity => estimate_for(readings, activity))
  ranked = estimates.sorted_by(estimate => estimate.minute_ms)
  (shortest, longest) = (ranked[0], ranked[ranked.size - 1])
  Comparison {
    usual_ms: estimates.sum(estimate => estimate.minute_ms) / estimates.size,
    evidence: weigh(estimates, longest, shortest),
    estimates,
    longest,
    shortest,
  }
}

// How much longer than usual this activity made time feel, to the nearest percent.
pub fn Comparison.stretch_percent(self, estimate: Estimate) -> Int {
  claim if @usual_ms > 0 and estimate.minute_ms >= 0 {
    2 * (result * @usual_ms - 100 * (estimate.minute_ms - @usual_ms)).abs() <= @usual_ms
  }

  if @usual_ms == 0 { return 0 }
  (200 * estimate.minute_ms + @usual_ms) / (2 * @usual_ms) - 100
}

// It takes the median, so that one fumbled coin can't swing the estimate.
fn estimate_for(readings: [Reading], activity: Activity) -> Estimate {
  own = readings.filter(reading => reading.activity == activity)
  minutes_ms = own.map(reading => reading.minute_ms()).sorted()
  minute_ms = (minutes_ms[(own.size - 1) / 2] + minutes_ms[own.size / 2]) / 2
  Estimate { activity, minute_ms, minutes_ms }
}

// These two were picked as the extremes of three, and the player looks again after every call, so a
// pattern needs far more than the usual 1.96. Three readings each can't reach it, so one call only
// ever hints.
fn weigh(estimates: [Estimate], longest: Estimate, shortest: Estimate) -> Evidence {
  if longest.minute_ms - shortest.minute_ms < least_gap_ms { return :could_be_chance }
  score = rank_score(longest.minutes_ms, shortest.minutes_ms)
  if score >= 2.8 { return :pattern }

  // By chance alone, the extremes reach 1.5 in one call of three, but the three activities together
  // reach 4.6 in only one of ten.
  if score >= 1.5 and overall_score(estimates) >= 4.6 { :hint } else { :could_be_chance }
}

// Mann and Whitney's z: how consistently `high` beats `low`.
fn rank_score(high: [Int], low: [Int]) -> F64 {
  F64(lead(high, low)) / (F64(high.size * low.size * (high.size + low.size + 1)) / 3.0).sqrt()
}

// Kruskal and Wallis's H: how far apart the activities rank, among all the readings.
fn overall_score(estimates: [Estimate]) -> F64 {
  all = estimates.flat_map(estimate => estimate.minutes_ms)
  squares = estimates.sum(it => F64(lead(it.minutes_ms, all).pow(2)) / F64(it.minutes_ms.size))
  3.0 * squares / F64(all.size * (all.size + 1))
}

// The wins less the losses, when each of `ours` is compared with each of `theirs`.
fn lead(ours: [Int], theirs: [Int]) -> Int {
  ours.sum(a => theirs.count(b => a > b) - theirs.count(b => a < b))
}
