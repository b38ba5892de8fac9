// The village's scandals. Each telling has its own cast and details.
import random { Rng }
import ./script { Beat, Quiz, prompt, remark }

pub data Story { topic: Text, beats: List<Beat> }

pub const neighbors: List<Text> = [
  "Maureen", "Clive", "Big Sandra", "Derek", "Mrs Okafor", "Old Wilf", "Dr Patel", "Beryl",
  "Young Nigel", "Mr Kowalski", "Glenys", "Posh Alan",
]

// Every story once, in a random order, with nobody in two of them.
pub fn stories(edit rng: Rng) -> List<Story> {
  cast = rng.sample(neighbors, neighbors.size)
  var all: List<Story> = [
    village_show(cast[0], cast[1], edit rng),
    parrot(cast[2], cast[3], edit rng),
    cruise(cast[4], cast[5], edit rng),
    funeral(cast[6], cast[7], edit rng),
    hedge(cast[8], cast[9], edit rng),
    gnome(cast[10], cast[11], edit rng),
  ]
  rng.shuffle(edit all)
  all
}

// Fills the blank in `text` with one of `choices`, and keeps the others as decoys for `question`.
fn detail(text: Str, question: Str, choices: List<Text>, edit rng: Rng) -> Beat {
  shuffled = rng.sample(choices, choices.size)
  Beat {
    text: text.replace("___", shuffled[0]),
    quiz: Quiz { question, answer: shuffled[0], decoys: shuffled[1..] },
  }
}

fn village_show(cheat: Str, judge: Str, edit rng: Rng) -> Story {
  beats: List<Beat> = [
    prompt("{cheat} has been banned from the village show. For life.", [
      ("No!", "For life. There was a vote."),
      ("About time.", "That’s just what the vicar said."),
    ]),
    detail(
      "Took first prize with a ___ the size of a toddler.",
      "What did {cheat} win first prize with?",
      ["marrow", "leek", "turnip"],
      edit rng,
    ),
    prompt("Then {judge} turns it over. And what’s underneath?", [
      ("A slug?", "Worse."),
      ("Just tell me.", "Don’t rush me. I’m savouring it."),
    ]),
    remark("A supermarket price tag. And it was reduced!"),
  ]
  Story { topic: "the village show", beats }
}

fn parrot(owner: Str, visitor: Str, edit rng: Rng) -> Story {
  beats: List<Beat> = [
    detail(
      "You know {owner} has that parrot, ___? It’s started talking.",
      "What’s {owner}’s parrot called?",
      ["Admiral", "Biscuit", "Elvis"],
      edit rng,
    ),
    prompt("All it says is “Quick, {visitor}, the back door.”", [
      ("That could mean anything.", "It does the kissing noises too."),
      ("Not {visitor}!", "Who told us all it was badminton."),
    ]),
    detail(
      "Every ___, this has been going on. For six years.",
      "Which day does {visitor} use the back door?",
      ["Tuesday", "Thursday", "Sunday"],
      edit rng,
    ),
    prompt("The parrot’s been sent to stay at the convent.", [
      ("Poor thing.", "Poor nuns, more like."),
      ("Has that helped?", "It does the same thing in Latin now."),
    ]),
  ]
  Story { topic: "that parrot", beats }
}

fn cruise(boaster: Str, witness: Str, edit rng: Rng) -> Story {
  beats: List<Beat> = [
    detail(
      "{boaster} told the whole street about a cruise to ___.",
      "Where did {boaster} claim to be cruising to?",
      ["Madeira", "Barbados", "Corfu"],
      edit rng,
    ),
    prompt("Well, {witness} goes round to feed the cat, and the loft sneezes.", [
      ("Burglars?", "Burglars would have been less embarrassing."),
      ("Oh no.", "Oh yes."),
    ]),
    detail(
      "It’s {boaster}! Up there a fortnight, with a sun lamp and tinned ___.",
      "What was {boaster} eating in the loft?",
      ["peaches", "pilchards", "custard"],
      edit rng,
    ),
    prompt("And we’ve still been asked round to see the photographs.", [
      ("Will you go?", "I’ve bought a hat for it."),
      ("That’s rather sad.", "Tragic. I’ve only told nine people."),
    ]),
  ]
  Story { topic: "the cruise", beats }
}

fn funeral(mourner: Str, rival: Str, edit rng: Rng) -> Story {
  beats: List<Beat> = [
    prompt("{mourner} went to the wrong funeral on Friday.", [
      ("And slipped out quietly?", "If only."),
      ("Easily done.", "The next part isn’t."),
    ]),
    detail(
      "Gave a speech! Called him a gifted ___. Never met the man.",
      "What did {mourner} call the dead man?",
      ["dancer", "plumber", "baritone"],
      edit rng,
    ),
    detail(
      "The widow was so moved, she’s handed over his ___.",
      "What did the widow give {mourner}?",
      ["caravan", "ferrets", "trombone"],
      edit rng,
    ),
    prompt("Now {rival} has started going to three a week.", [
      ("Any luck?", "A ham and two umbrellas."),
      ("That’s disgraceful.", "Shocking. I’m getting a lift to Monday’s."),
    ]),
  ]
  Story { topic: "the funeral", beats }
}

fn hedge(artist: Str, victim: Str, edit rng: Rng) -> Story {
  beats: List<Beat> = [
    prompt("{artist} and {victim} are at war over that hedge again.", [
      ("Still?", "It’s gone to solicitors."),
      ("Whose side are you on?", "Both. You hear more that way."),
    ]),
    detail(
      "Out goes {artist} at ___ in the morning, with shears.",
      "What time did {artist} go out with the shears?",
      ["two", "three", "four"],
      edit rng,
    ),
    detail(
      "Clips it into a ___. With {victim}’s face.",
      "What was the hedge clipped into?",
      ["pig", "toad", "walrus"],
      edit rng,
    ),
    prompt("Now the council’s listed it, so nobody can touch it.", [
      ("Is it a good likeness?", "The dog brings it slippers."),
      ("How’s {victim} taking it?", "Selling teas to the coach parties."),
    ]),
  ]
  Story { topic: "the hedge", beats }
}

fn gnome(owner: Str, thief: Str, edit rng: Rng) -> Story {
  beats: List<Beat> = [
    prompt("{owner}’s gnome has been kidnapped. There’s a note.", [
      ("Have the police been?", "They stayed for lunch."),
      ("Is he all right?", "They’ve sent back his little rod."),
    ]),
    detail(
      "They don’t want money. They want the ___ recipe.",
      "Which recipe was the gnome’s ransom?",
      ["chutney", "trifle", "flapjack"],
      edit rng,
    ),
    prompt("Only it’s written on the back of {thief}’s gas bill.", [
      ("So, case closed?", "No, we’re all enjoying it too much."),
      ("How big was the bill?", "Enormous. That’s the real story."),
    ]),
    remark("{owner} has paid up, but left out the sugar."),
  ]
  Story { topic: "the gnome", beats }
}
