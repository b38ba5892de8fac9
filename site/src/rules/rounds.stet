// How far one caller has got through one relative's stories, which are told in rounds of all eight.
import json { Json }
import random { Rng }

pub const stories_each = 8
pub const lines_each = 4

pub type StoryNumber = Int where 0 <= it < stories_each
pub type LineNumber = Int where 0 <= it < lines_each

const all_stories: List<StoryNumber> = [0, 1, 2, 3, 4, 5, 6, 7]

// One line of a story. The seed gives the names and details of a whole round.
pub data Place { story: StoryNumber, line: LineNumber, seed: Int }

// `place` is the next line of the story that was begun last, or its first if it has been finished.
pub type Progress {
  not_begun: List<StoryNumber> = all_stories,
  place: Place = Place { story: 0, line: 0, seed: 0 },
  is_later_round: Bool = false,
}
  claim @not_begun.size <= 8
  claim if @place.line > 0 { @not_begun.size < 8 and not @not_begun.has(@place.story) }
  // allow(slow-guard): there are at most eight stories.
  claim every later in 0..@not_begun.size {
    every earlier in 0..later { @not_begun[earlier] < @not_begun[later] }
  }

pub Progress is Json

pub fn Progress.new() -> Progress {
  claim result.heard_count() == 0 and result.broken_off() is none
  claim every story: StoryNumber { result.not_begun.has(story) }

  Progress {}
}

pub fn Progress.broken_off(self) -> Place? {
  if @place.line > 0 { @place } else { none }
}

// How many stories have been heard to the end.
pub fn Progress.heard_count(self) -> Int {
  claim 0 <= result <= 8

  if @is_later_round { return stories_each }
  stories_each - @not_begun.size - if @place.line > 0 { 1 } else { 0 }
}

// Gives the line that's said next, and counts it as heard.
pub fn Progress.hear_line(edit self, edit rng: Rng) -> Place {
  // A story is told line by line to its end, with the same names and details.
  claim if (old self).broken_off() is some(place) { result == place } else { result.line == 0 }
  claim if result.line < 3 {
    @broken_off() is some(next)
      and next.story == result.story
      and next.line == result.line + 1
      and next.seed == result.seed
  } else {
    @broken_off() is none and @place.story == result.story
  }

  // A story begins once in a round. The next round waits for the end of the last story, and starts
  // with another.
  spec is_new_round = old @not_begun.is_empty() and (old self).broken_off() is none
  claim if is_new_round {
    result.story != old @place.story
  } else {
    result.line > 0 or (old @not_begun).has(result.story)
  }

  claim every story: StoryNumber {
    @not_begun.has(story)
      == (story != result.story and (is_new_round or (old @not_begun).has(story)))
  }

  // A story is counted at its last line, and only in the first round.
  claim @heard_count() == min((old self).heard_count() + if result.line == 3 { 1 } else { 0 }, 8)

  if @place.line == 0 {
    is_round_over = @not_begun.is_empty()
    if is_round_over { (@not_begun, @is_later_round) = (all_stories, true) }
    if @not_begun.size == stories_each { @place.seed = rng.below(1 << 40) }
    at = if is_round_over {
      (@place.story + 1 + rng.below(stories_each - 1)) % stories_each
    } else {
      rng.below(@not_begun.size)
    }

    @place.story = @not_begun.remove(at)
  }

  said = @place
  @place.line = (said.line + 1) % lines_each
  said
}
