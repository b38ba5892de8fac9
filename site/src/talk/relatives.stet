// The people who can be called, and how each of them talks.

pub table Relative | title: Str    | blurb: Str                | hertz: Int {
  dot              | "Aunt Dot"    | "Isn’t one to gossip"     | 330
  len              | "Grandpa Len" | "Distrusts the telephone" | 140
  monty            | "Uncle Monty" | "Was once in a play"      | 210
}

// A reason to put the receiver down, what's overheard meanwhile, and what's said on coming back.
pub data Errand { excuse: Text, noise: Text, apology: Text }

pub data Manner {
  greeting: Text,
  gossip_leads: List<Text>,
  question_leads: List<Text>,
  praise: List<Text>,
  scorn: List<Text>,
  nags: List<Text>,
  errands: List<Errand>,
}

pub fn Relative.manner(self) -> Manner {
  match self {
    :dot => dot
    :len => len
    :monty => monty
  }
}

fn errand(excuse: Str, noise: Str, apology: Str) -> Errand { Errand { excuse, noise, apology } }

const dot = Manner {
  greeting: "Oh, so you’re alive, pet.",
  gossip_leads: ["You didn’t hear this from me.", "Now, I’m not one to gossip.", "Ooh, listen."],
  question_leads: ["Here, you went to college.", "While I’ve got you.", "Quick question, pet."],
  praise: ["Clever clogs.", "You get that from my side.", "That’s it, pet."],
  scorn: ["Oh, pet.", "All that schooling.", "Are you eating properly?"],
  nags: ["Well?", "I’m not getting any younger.", "I can hear you breathing."],
  errands: [
    errand("Hang on, that’s the door.", "a chain rattles, far away", "Only the vicar. I hid."),
    errand("Oh, my scones! Don’t go anywhere.", "a window is flung open", "They’re biscuits now."),
    errand(
      "Hush. There’s a van at number nine.",
      "a curtain ring squeaks",
      "A new bed. Another one.",
    ),
    errand("Wait there, the cat’s got something.", "something gets away", "It lives here now."),
  ],
}

const len = Manner {
  greeting: "Who’s that? Oh. It’s you.",
  gossip_leads: [
    "Heard this at the allotment.",
    "Here’s a rum thing.",
    "None of my business, mind.",
  ],
  question_leads: ["Right. Pay attention.", "Settle something for me.", "No calculators."],
  praise: ["Hm. Correct.", "Lucky guess.", "You’ll do."],
  scorn: ["Give me strength.", "Rubbish.", "What do they teach you?"],
  nags: ["Speak up.", "Is this thing broken?", "It’s your money."],
  errands: [
    errand("Hold on. Wrong glasses.", "a drawer opens, then another", "They were on my head."),
    errand("Stay there. That pigeon’s back.", "distant shouting", "Call it a draw."),
    errand("I’ll fetch your nan.", "slippers, receding", "She says she’s out."),
    errand("Wait while I find a pencil.", "a great many things fall over", "Forget the pencil."),
  ],
}

const monty = Manner {
  greeting: "Dear heart! I was about to despair.",
  gossip_leads: [
    "Are you sitting down?",
    "Picture the scene.",
    "I am sworn to secrecy, so listen.",
  ],
  question_leads: ["I need your young brain.", "A riddle torments me.", "Answer me truly."],
  praise: ["Bravo!", "A prodigy!", "I could weep. Correct."],
  scorn: ["Alas, no.", "You wound me.", "Wrong, but beautifully delivered."],
  nags: ["That’s your cue, darling.", "The audience grows restless.", "Line!"],
  errands: [
    errand("One moment. The sherry calls.", "a cork, faintly", "Restored."),
    errand("Hold! The light is perfect for my portrait.", "a long, admiring sigh", "Still got it."),
    errand("The bath! I left it running!", "wading", "We now have a water feature."),
    errand("Don’t move. I must find my reviews.", "a trunk creaks open", "“Audible.” The Times."),
  ],
}
