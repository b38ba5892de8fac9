// Spaces out the conversation's lines, so that counting them is no use as a clock.
import random { Rng }

const least_difference_ms = 400

// How much every pause is drawn out, as a percentage.
type Pace = Int where 100 <= it <= 200

// It has the last two pauses. Remembering two rules out a tick-tock as well as a steady tick.
pub type Rhythm { last_ms: Int = 0, before_last_ms: Int = 0, pace: Pace = 100 }

pub fn Rhythm.new() -> Rhythm { Rhythm {} }

// Pauses that are each drawn alone average out, so a count of them would tell the time. A pace that
// they all share doesn't average out. The curve favors brisk paces, but not so much that a player
// could bet on one.
pub fn Rhythm.change_pace(edit self, edit rng: Rng) {
  claim identical(self, Rhythm { ..old self, pace: @pace })

  draw = rng.below(101)
  @pace = 100 + draw * (draw + 50) / 150
}

// The number from 0 to `most` that this generator gives next. Each is as likely as any other.
spec fn next_draw(rng: Rng, most: Int) -> Int {
  var ahead = copy rng
  ahead.below(most + 1)
}

// Gives a random pause of at least `least_ms`, which is unlike either of the two before it.
pub fn Rhythm.next_pause(edit self, least_ms: Size, edit rng: Rng) -> Int {
  claim result >= least_ms
  claim (result - old @last_ms).abs() >= 400 and (result - old @before_last_ms).abs() >= 400
  claim @last_ms == result and @before_last_ms == old @last_ms and @pace == old @pace

  // A fresh draw sets the pause, and the earlier ones can only lengthen it by a step or two. So at
  // most three draws give any one pause, and no fixed cycle of any length meets this.
  spec floor_ms = least_ms * old @pace / 100
  spec drawn_ms = floor_ms + next_draw(old rng, floor_ms)
  claim result == drawn_ms or result == drawn_ms + 800 or result == drawn_ms + 1600

  paced_ms = least_ms * @pace / 100
  var pause_ms = paced_ms + rng.below(paced_ms + 1)

  // A step this long clears one earlier pause for good, so two steps clear both.
  if @echoes(pause_ms) { pause_ms += 2 * least_difference_ms }
  if @echoes(pause_ms) { pause_ms += 2 * least_difference_ms }

  @before_last_ms = @last_ms
  @last_ms = pause_ms
  pause_ms
}

fn Rhythm.echoes(self, pause_ms: Int) -> Bool {
  min((pause_ms - @last_ms).abs(), (pause_ms - @before_last_ms).abs()) < least_difference_ms
}
