// Aunt Dot's stories.
import random { Rng }
import ../script { Plot, Story, detail, prompt }

pub const plots: List<Plot> = [
  parrot,
  cruise,
  slimming_club,
  seance,
  love_letters,
  prowler,
  hot_tub,
  jumble_sale,
]

fn parrot(owner: Str, visitor: Str, edit rng: Rng) -> Story {
  beats = [
    detail(
      "You know {owner} has that parrot, ___? It’s started talking.",
      "What’s {owner}’s parrot called?",
      ["Admiral", "Biscuit", "Elvis"],
      edit rng,
    ),
    prompt("All it says is “Quick, {visitor}, the back door.”", [
      ("That could mean anything.", "It does the kissing noises too."),
      ("Not {visitor}!", "Who told us all it was badminton."),
    ]),
    detail(
      "Every ___, this has been going on. For six years.",
      "Which day does {visitor} use the back door?",
      ["Tuesday", "Thursday", "Sunday"],
      edit rng,
    ),
    prompt("The parrot’s been sent to stay at the convent.", [
      ("Poor thing.", "Poor nuns, more like."),
      ("Has that helped?", "It does the same thing in Latin now."),
    ]),
  ]
  Story { topic: "that parrot", beats }
}

fn cruise(boaster: Str, witness: Str, edit rng: Rng) -> Story {
  beats = [
    detail(
      "{boaster} told the whole street about a cruise to ___.",
      "Where did {boaster} claim to be cruising to?",
      ["Madeira", "Barbados", "Corfu"],
      edit rng,
    ),
    prompt("Well, {witness} goes round to feed the cat, and the loft sneezes.", [
      ("Burglars?", "Burglars would have been less embarrassing."),
      ("Oh no.", "Oh yes."),
    ]),
    detail(
      "It’s {boaster}! Up there a fortnight, with a sun lamp and tinned ___.",
      "What was {boaster} eating in the loft?",
      ["peaches", "pilchards", "custard"],
      edit rng,
    ),
    prompt("And we’ve still been asked round to see the photographs.", [
      ("Will you go?", "I’ve bought a hat for it."),
      ("That’s rather sad.", "Tragic. I’ve only told nine people."),
    ]),
  ]
  Story { topic: "the cruise", beats }
}

fn slimming_club(leader: Str, star: Str, edit rng: Rng) -> Story {
  beats = [
    prompt("{leader} has been running that slimming club since Easter, pet.", [
      ("Is it going well?", "Everyone’s lost a stone. Nobody looks it."),
      ("Did you join?", "Only to see who else had."),
    ]),
    detail(
      "Turns out there’s been a ___ wedged under the scales.",
      "What was wedged under {leader}’s scales?",
      ["crumpet", "pork pie", "doughnut"],
      edit rng,
    ),
    detail(
      "Nobody told {star}, who’s gone and bought ___ trousers.",
      "What sort of trousers did {star} buy?",
      ["leather", "velvet", "tartan"],
      edit rng,
    ),
    prompt("The fire brigade were very nice about it.", [
      ("They had to be cut off?", "Two engines, pet."),
      ("Were you there?", "I happened to be passing. With a flask."),
    ]),
  ]
  Story { topic: "slimming club", beats }
}

fn seance(host: Str, guest: Str, edit rng: Rng) -> Story {
  beats = [
    prompt("{host} held a séance, pet. I only went to take the coats.", [
      ("Did anyone come through?", "Did they ever."),
      ("You believe in that?", "I believe in a buffet."),
    ]),
    detail(
      "Three knocks, and a voice moans, “Bring me a ___.”",
      "What did the spirit ask {host} for?",
      ["ladder", "sandwich", "cushion"],
      edit rng,
    ),
    detail(
      "It’s only {guest}, stuck in the ___ since the last party.",
      "Where was {guest} stuck?",
      ["chimney", "sideboard", "coal hole"],
      edit rng,
    ),
    prompt("Well, we didn’t help straight away. We’d paid for the evening.", [
      ("That’s cruel.", "We had more questions."),
      ("Did you learn anything?", "Who’s been taking my milk."),
    ]),
  ]
  Story { topic: "the séance", beats }
}

fn love_letters(sweetheart: Str, admirer: Str, edit rng: Rng) -> Story {
  beats = [
    detail(
      "{sweetheart} has been getting love letters. They smell of ___.",
      "What did {sweetheart}’s letters smell of?",
      ["lavender", "kippers", "creosote"],
      edit rng,
    ),
    prompt("Signed “An Admirer.” I only know because my kettle slipped.", [
      ("You steamed them open?", "It’s a very damp kitchen, pet."),
      ("Are they romantic?", "They were mostly about guttering."),
    ]),
    detail(
      "Well, it’s {admirer}. Nobody else spells “___” with a K.",
      "Which word can’t {admirer} spell?",
      ["cuddle", "caress", "Cupid"],
      edit rng,
    ),
    prompt("So I’ve been improving them a bit. The wedding’s in June.", [
      ("Do they know?", "They’re both very surprised."),
      ("Aunt Dot!", "Somebody had to propose."),
    ]),
  ]
  Story { topic: "those letters", beats }
}

fn prowler(captain: Str, deputy: Str, edit rng: Rng) -> Story {
  beats = [
    prompt("{captain} has started a Neighbourhood Watch. As if I needed help.", [
      ("Are you in it?", "I’m freelance, pet."),
      ("Is there much crime?", "There’s been none since 1974."),
    ]),
    detail(
      "First night, spots a prowler and lays them out with a ___.",
      "What did {captain} hit the prowler with?",
      ["wok", "mop", "baguette"],
      edit rng,
    ),
    detail(
      "It’s {deputy}, doing the other shift. Disguised as a ___.",
      "What was {deputy} disguised as?",
      ["bush", "nun", "postbox"],
      edit rng,
    ),
    prompt("So now crime’s gone up, and they’ve been given a grant.", [
      ("Were there witnesses?", "Only me. I’m having the photos framed."),
      ("Is {deputy} all right?", "Thrilled. There’s a form to fill in."),
    ]),
  ]
  Story { topic: "the prowler", beats }
}

fn hot_tub(owner: Str, guest: Str, edit rng: Rng) -> Story {
  beats = [
    prompt("{owner} has got a hot tub. You can’t miss it, from my stepladder.", [
      ("Why were you up there?", "Dusting the fence, pet."),
      ("Good for them.", "That’s what I thought, for the first hour."),
    ]),
    detail(
      "Well, {guest} tips in a gallon of ___, for a treat.",
      "What did {guest} tip into the hot tub?",
      ["shampoo", "bubble bath", "carpet cleaner"],
      edit rng,
    ),
    detail(
      "The foam got as far as the ___. We lost a Fiat.",
      "How far did the foam get?",
      ["library", "bypass", "chapel"],
      edit rng,
    ),
    prompt("And when it cleared, there were five people in that tub.", [
      ("Who were the others?", "I couldn’t say. I’ve written it down."),
      ("Anyone I know?", "Ask your mother, pet."),
    ]),
  ]
  Story { topic: "that hot tub", beats }
}

fn jumble_sale(giver: Str, friend: Str, edit rng: Rng) -> Story {
  beats = [
    detail(
      "{giver} sent a ___ to the jumble, pet. Called it hideous.",
      "What did {giver} send to the jumble?",
      ["vase", "teapot", "lamp"],
      edit rng,
    ),
    prompt("Only it was a present from {friend}. Who was on the stall.", [
      ("Was there a scene?", "Worse. There was a smile."),
      ("Awkward.", "I pulled up a chair."),
    ]),
    detail(
      "Bought it, wrapped it, and gave it right back for ___.",
      "When did {friend} give the present again?",
      ["Christmas", "Easter", "Bonfire Night"],
      edit rng,
    ),
    prompt("It’s been round nine times now. It’s paid for the church roof.", [
      ("Where’s it from?", "Me, pet. I couldn’t stand the thing."),
      ("Who’ll crack first?", "They’ve both tried dropping it. It bounces."),
    ]),
  ]
  Story { topic: "the jumble sale", beats }
}
