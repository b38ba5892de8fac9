// Grandpa Len's stories.
import random { Rng }
import ../script { Plot, Story, detail, prompt, remark }

pub const plots: List<Plot> = [
  village_show,
  hedge,
  gadget,
  mole,
  pigeon_race,
  pothole,
  bowls_final,
  treasure,
]

fn village_show(cheat: Str, judge: Str, edit rng: Rng) -> Story {
  beats = [
    prompt("{cheat} has been banned from the village show. For life.", [
      ("No!", "For life. There was a vote."),
      ("About time.", "That’s just what the vicar said."),
    ]),
    detail(
      "Took first prize with a ___ the size of a toddler.",
      "What did {cheat} win first prize with?",
      ["marrow", "leek", "turnip"],
      edit rng,
    ),
    prompt("Then {judge} turns it over. And what’s underneath?", [
      ("A slug?", "Worse."),
      ("Just tell me.", "Don’t rush me. I’m savouring it."),
    ]),
    remark("A supermarket price tag. And it was reduced!"),
  ]
  Story { topic: "the village show", beats }
}

fn hedge(artist: Str, victim: Str, edit rng: Rng) -> Story {
  beats = [
    prompt("{artist} and {victim} are at war over that hedge again.", [
      ("Still?", "It’s gone to solicitors."),
      ("Whose side are you on?", "Both. You hear more that way."),
    ]),
    detail(
      "Out goes {artist} at ___ in the morning, with shears.",
      "What time did {artist} go out with the shears?",
      ["two", "three", "four"],
      edit rng,
    ),
    detail(
      "Clips it into a ___. With {victim}’s face.",
      "What was the hedge clipped into?",
      ["pig", "toad", "walrus"],
      edit rng,
    ),
    prompt("Now the council’s listed it, so nobody can touch it.", [
      ("Is it a good likeness?", "The dog brings it slippers."),
      ("How’s {victim} taking it?", "Selling teas to the coach parties."),
    ]),
  ]
  Story { topic: "the hedge", beats }
}

fn gadget(owner: Str, fixer: Str, edit rng: Rng) -> Story {
  beats = [
    prompt("{owner} bought one of them talking speakers. I did warn people.", [
      ("They’re quite handy.", "So’s a pencil."),
      ("What went wrong?", "It listened. That’s what."),
    ]),
    detail(
      "Hears the snoring, and orders four hundred ___.",
      "What did {owner}’s speaker order?",
      ["spoons", "doormats", "haddock"],
      edit rng,
    ),
    detail(
      "{fixer} came round to fix it. Buried it under the ___.",
      "Where did {fixer} bury the speaker?",
      ["rhubarb", "patio", "compost"],
      edit rng,
    ),
    prompt("You can still hear it, nights. Giving the forecast.", [
      ("Is it accurate?", "Says it’s dark and damp. So, yes."),
      ("Dig it up!", "No need. It’s ordered a spade."),
    ]),
  ]
  Story { topic: "that gadget", beats }
}

fn mole(hunter: Str, neighbor: Str, edit rng: Rng) -> Story {
  beats = [
    prompt("{hunter} has been after the one mole for eleven years.", [
      ("The same mole?", "It’s a family firm."),
      ("Why bother?", "Gets you out of the house."),
    ]),
    detail(
      "Monday, loses patience. Fills the hole with ___.",
      "What did {hunter} put down the mole’s hole?",
      ["paraffin", "fireworks", "gunpowder"],
      edit rng,
    ),
    detail(
      "Up goes {neighbor}’s ___. Forty foot. Lovely and straight.",
      "What of {neighbor}’s went up in the air?",
      ["shed", "greenhouse", "privy"],
      edit rng,
    ),
    prompt("Mole’s fine. It was round at mine.", [
      ("You’re hiding it?", "We get on. It never rings up."),
      ("Was anyone hurt?", "No. {neighbor} came down about teatime."),
    ]),
  ]
  Story { topic: "that mole", beats }
}

fn pigeon_race(fancier: Str, witness: Str, edit rng: Rng) -> Story {
  beats = [
    detail(
      "{fancier}’s pigeon won the big race. All the way from ___.",
      "Where did {fancier}’s pigeon race from?",
      ["Calais", "Thurso", "Penzance"],
      edit rng,
    ),
    prompt("Record time. Not out of breath, neither. Fatter, if anything.", [
      ("Good training?", "You’re warmer than you know."),
      ("That’s suspicious.", "You’re not as daft as you sound."),
    ]),
    detail(
      "{witness} saw it on the train. First class, having a ___.",
      "What did {witness} see the pigeon eating?",
      ["scone", "pasty", "muffin"],
      edit rng,
    ),
    prompt("Committee’s let it stand. Nothing in the rules about trains.", [
      ("That’s cheating!", "It had a ticket."),
      ("And you believe that?", "All but the train being on time."),
    ]),
  ]
  Story { topic: "the pigeon race", beats }
}

fn pothole(angler: Str, skipper: Str, edit rng: Rng) -> Story {
  beats = [
    prompt("That pothole’s still there. {angler} has given up on the council.", [
      ("How big is it now?", "It’s got a tide."),
      ("Has anyone been out?", "Man came to look. We’ve not seen him since."),
    ]),
    detail(
      "Went out Sunday and stocked it with ___.",
      "What did {angler} stock the pothole with?",
      ["trout", "carp", "eels"],
      edit rng,
    ),
    detail(
      "Now {skipper} runs a ferry. ___ pence each way. Robbery.",
      "How many pence is {skipper}’s ferry?",
      ["Twenty", "Forty", "Ninety"],
      edit rng,
    ),
    prompt("Council’s finally coming to fill it. We’ve got up a petition.", [
      ("To save it?", "It’s all the tourism we’ve got."),
      ("Did you sign?", "I’ve a chalet on the north shore."),
    ]),
  ]
  Story { topic: "the pothole", beats }
}

fn bowls_final(champion: Str, captain: Str, edit rng: Rng) -> Story {
  beats = [
    prompt("Bowls final got stopped. {champion} was up to something.", [
      ("At bowls?", "It’s a dirty game."),
      ("Was it drugs?", "No more than the rest of us."),
    ]),
    detail(
      "Last bowl turns left, stops, and has a bit of ___.",
      "What did {champion}’s bowl stop to eat?",
      ["lettuce", "clover", "cucumber"],
      edit rng,
    ),
    detail(
      "Tortoise. Two coats of gloss. Answers to ___.",
      "What’s {champion}’s tortoise called?",
      ["Gerald", "Winston", "Rocket"],
      edit rng,
    ),
    prompt("Upshot is, {captain} has picked it for the county.", [
      ("Did nobody notice?", "It’s a slow game."),
      ("Is it any good?", "Youngest on the team. Eighty-one."),
    ]),
  ]
  Story { topic: "the bowls final", beats }
}

fn treasure(digger: Str, friend: Str, edit rng: Rng) -> Story {
  beats = [
    prompt("{digger} has got a metal detector. Another thing that beeps.", [
      ("Found anything?", "I’m telling you, aren’t I?"),
      ("Sounds fun.", "So did the telephone."),
    ]),
    detail(
      "Signal at every step. Reckons it’s ___. Digs up six acres.",
      "Who did {digger} think had left the treasure?",
      ["Romans", "Vikings", "Saxons"],
      edit rng,
    ),
    detail(
      "Three weeks, before {friend} asks about the steel ___.",
      "What was setting off {digger}’s detector?",
      ["toecaps", "hip", "knee"],
      edit rng,
    ),
    prompt("I knew the first day. But I wanted my plot dug.", [
      ("Grandpa!", "Got my spuds in early."),
      ("Will you own up?", "I’ve said there’s a longboat under the leeks."),
    ]),
  ]
  Story { topic: "the treasure", beats }
}
