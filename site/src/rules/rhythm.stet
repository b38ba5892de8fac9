// Spaces out the conversation's lines, so that counting them is no use as a clock.
import random { Rng }

const least_difference_ms = 400

// The last two pauses. Remembering two rules out a tick-tock as well as a steady tick.
pub type Rhythm { last_ms: Int = 0, before_last_ms: Int = 0 }

pub fn Rhythm.new() -> Rhythm { Rhythm {} }

// Gives a random pause of at least `least_ms`, which is unlike either of the two before it.
pub fn Rhythm.next_pause(edit self, least_ms: Size, edit rng: Rng) -> Int {
  claim result >= least_ms
  claim (result - old @last_ms).abs() >= 400 and (result - old @before_last_ms).abs() >= 400
  claim @last_ms == result and @before_last_ms == old @last_ms

  var pause_ms = least_ms + rng.below(least_ms + 1)

  // A step this long clears one earlier pause for good, so two steps clear both.
  if @echoes(pause_ms) { pause_ms += 2 * least_difference_ms }
  if @echoes(pause_ms) { pause_ms += 2 * least_difference_ms }

  @before_last_ms = @last_ms
  @last_ms = pause_ms
  pause_ms
}

fn Rhythm.echoes(self, pause_ms: Int) -> Bool {
  min((pause_ms - @last_ms).abs(), (pause_ms - @before_last_ms).abs()) < least_difference_ms
}
