// The village's scandals. Each telling has its own cast and details.
import random
import ../rules/rounds { StoryNumber }
import ./relatives { Relative }
import ./script { Plot, Story }
import ./stories/dot
import ./stories/len
import ./stories/monty

pub const neighbors: List<Text> = [
  "Maureen", "Clive", "Big Sandra", "Derek", "Mrs Okafor", "Old Wilf", "Dr Patel", "Beryl",
  "Young Nigel", "Mr Kowalski", "Glenys", "Posh Alan", "Mrs Chen", "Little Keith", "Norma",
  "Major Tibbs",
]

fn plots_of(relative: Relative) -> List<Plot> {
  match relative {
    :dot => dot.plots
    :len => len.plots
    :monty => monty.plots
  }
}

// A seed always gives the same names and details, with nobody in two stories. Only the seed and the
// number are saved, so reordering the plots or the neighbors would change a story halfway through.
pub fn story(relative: Relative, number: StoryNumber, seed: Int) -> Story {
  var casting = random.new(seed), rng = random.stream(seed, number + 1)
  cast = casting.sample(neighbors, neighbors.size)
  plot = plots_of(relative)[number]
  plot(cast[2 * number], cast[2 * number + 1], edit rng)
}
