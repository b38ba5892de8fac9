// Grandpa Len's stories.
import random { Rng }
import ../script { Plot, Story, detail, prompt, remark }

pub const plots: List<Plot> = [village_show, hedge]

fn village_show(cheat: Str, judge: Str, edit rng: Rng) -> Story {
  beats = [
    prompt("{cheat} has been banned from the village show. For life.", [
      ("No!", "For life. There was a vote."),
      ("About time.", "That’s just what the vicar said."),
    ]),
    detail(
      "Took first prize with a ___ the size of a toddler.",
      "What did {cheat} win first prize with?",
      ["marrow", "leek", "turnip"],
      edit rng,
    ),
    prompt("Then {judge} turns it over. And what’s underneath?", [
      ("A slug?", "Worse."),
      ("Just tell me.", "Don’t rush me. I’m savouring it."),
    ]),
    remark("A supermarket price tag. And it was reduced!"),
  ]
  Story { topic: "the village show", beats }
}

fn hedge(artist: Str, victim: Str, edit rng: Rng) -> Story {
  beats = [
    prompt("{artist} and {victim} are at war over that hedge again.", [
      ("Still?", "It’s gone to solicitors."),
      ("Whose side are you on?", "Both. You hear more that way."),
    ]),
    detail(
      "Out goes {artist} at ___ in the morning, with shears.",
      "What time did {artist} go out with the shears?",
      ["two", "three", "four"],
      edit rng,
    ),
    detail(
      "Clips it into a ___. With {victim}’s face.",
      "What was the hedge clipped into?",
      ["pig", "toad", "walrus"],
      edit rng,
    ),
    prompt("Now the council’s listed it, so nobody can touch it.", [
      ("Is it a good likeness?", "The dog brings it slippers."),
      ("How’s {victim} taking it?", "Selling teas to the coach parties."),
    ]),
  ]
  Story { topic: "the hedge", beats }
}
