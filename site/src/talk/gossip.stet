// The village's scandals. Each telling has its own cast and details.
import random { Rng }
import ./relatives { Relative }
import ./script { Plot, Story }
import ./stories/dot
import ./stories/len
import ./stories/monty

pub const neighbors: List<Text> = [
  "Maureen", "Clive", "Big Sandra", "Derek", "Mrs Okafor", "Old Wilf", "Dr Patel", "Beryl",
  "Young Nigel", "Mr Kowalski", "Glenys", "Posh Alan", "Mrs Chen", "Little Keith", "Norma",
  "Major Tibbs",
]

fn plots_of(relative: Relative) -> List<Plot> {
  match relative {
    :dot => dot.plots
    :len => len.plots
    :monty => monty.plots
  }
}

// Each of this relative's stories once, in a random order, with nobody in two of them.
pub fn stories(relative: Relative, edit rng: Rng) -> List<Story> {
  cast = rng.sample(neighbors, neighbors.size)
  var all = List<Story>()
  for i, plot in plots_of(relative) { all.push(plot(cast[2 * i], cast[2 * i + 1], edit rng)) }
  rng.shuffle(edit all)
  all
}
