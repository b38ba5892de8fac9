// Aunt Dot's stories.
import random { Rng }
import ../script { Plot, Story, detail, prompt }

pub const plots: List<Plot> = [parrot, cruise]

fn parrot(owner: Str, visitor: Str, edit rng: Rng) -> Story {
  beats = [
    detail(
      "You know {owner} has that parrot, ___? It’s started talking.",
      "What’s {owner}’s parrot called?",
      ["Admiral", "Biscuit", "Elvis"],
      edit rng,
    ),
    prompt("All it says is “Quick, {visitor}, the back door.”", [
      ("That could mean anything.", "It does the kissing noises too."),
      ("Not {visitor}!", "Who told us all it was badminton."),
    ]),
    detail(
      "Every ___, this has been going on. For six years.",
      "Which day does {visitor} use the back door?",
      ["Tuesday", "Thursday", "Sunday"],
      edit rng,
    ),
    prompt("The parrot’s been sent to stay at the convent.", [
      ("Poor thing.", "Poor nuns, more like."),
      ("Has that helped?", "It does the same thing in Latin now."),
    ]),
  ]
  Story { topic: "that parrot", beats }
}

fn cruise(boaster: Str, witness: Str, edit rng: Rng) -> Story {
  beats = [
    detail(
      "{boaster} told the whole street about a cruise to ___.",
      "Where did {boaster} claim to be cruising to?",
      ["Madeira", "Barbados", "Corfu"],
      edit rng,
    ),
    prompt("Well, {witness} goes round to feed the cat, and the loft sneezes.", [
      ("Burglars?", "Burglars would have been less embarrassing."),
      ("Oh no.", "Oh yes."),
    ]),
    detail(
      "It’s {boaster}! Up there a fortnight, with a sun lamp and tinned ___.",
      "What was {boaster} eating in the loft?",
      ["peaches", "pilchards", "custard"],
      edit rng,
    ),
    prompt("And we’ve still been asked round to see the photographs.", [
      ("Will you go?", "I’ve bought a hat for it."),
      ("That’s rather sad.", "Tragic. I’ve only told nine people."),
    ]),
  ]
  Story { topic: "the cruise", beats }
}
