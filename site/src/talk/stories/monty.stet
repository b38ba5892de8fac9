// Uncle Monty's stories.
import random { Rng }
import ../script { Plot, Story, detail, prompt, remark }

pub const plots: List<Plot> = [
  funeral,
  gnome,
  panto_horse,
  murder,
  life_class,
  memoir,
  duel,
  nativity,
]

fn funeral(mourner: Str, rival: Str, edit rng: Rng) -> Story {
  beats = [
    prompt("{mourner} went to the wrong funeral on Friday, darling.", [
      ("And slipped out quietly?", "If only."),
      ("Easily done.", "The next part isn’t."),
    ]),
    detail(
      "Gave a speech! Called him a gifted ___. Never met the man.",
      "What did {mourner} call the dead man?",
      ["dancer", "plumber", "baritone"],
      edit rng,
    ),
    detail(
      "The widow, quite undone, has handed over his ___.",
      "What did the widow give {mourner}?",
      ["caravan", "ferrets", "trombone"],
      edit rng,
    ),
    prompt("Now {rival} has started going to three a week.", [
      ("Any luck?", "A ham and two umbrellas."),
      ("That’s disgraceful.", "Monstrous. I’m getting a lift to Monday’s."),
    ]),
  ]
  Story { topic: "the funeral", beats }
}

fn gnome(owner: Str, thief: Str, edit rng: Rng) -> Story {
  beats = [
    prompt("{owner}’s gnome has been kidnapped, dear heart! There’s a note.", [
      ("Have the police been?", "They stayed for lunch."),
      ("Is he all right?", "They’ve sent back his little rod."),
    ]),
    detail(
      "The fiends scorn money. They want the ___ recipe.",
      "Which recipe was the gnome’s ransom?",
      ["chutney", "trifle", "flapjack"],
      edit rng,
    ),
    prompt("Only it’s written on the back of {thief}’s gas bill.", [
      ("So, case closed?", "No, we’re all enjoying it too much."),
      ("How big was the bill?", "Enormous. That’s the real story."),
    ]),
    remark("{owner} has paid up, but left out the sugar. Curtain!"),
  ]
  Story { topic: "the gnome", beats }
}

fn panto_horse(front: Str, back: Str, edit rng: Rng) -> Story {
  beats = [
    prompt("The pantomime horse has separated, darling. Artistic differences.", [
      ("Which half left?", "The back. It felt unseen."),
      ("How sad.", "Nineteen years, and never a cross hoof."),
    ]),
    detail(
      "{front} saw the role as ___. {back} saw very little.",
      "How did {front} see the role of the horse?",
      ["Hamlet", "Macbeth", "Othello"],
      edit rng,
    ),
    detail(
      "On opening night the hindquarters rose, and took a ___ home.",
      "How did the back of the horse get home?",
      ["taxi", "bus", "tandem"],
      edit rng,
    ),
    prompt("The front went on alone, to the finest notices of its life.", [
      ("Who’s the back now?", "I have been approached. I’m reading the script."),
      ("What did they say?", "“Half the horse, twice the heart.”"),
    ]),
  ]
  Story { topic: "the panto horse", beats }
}

fn murder(host: Str, corpse: Str, edit rng: Rng) -> Story {
  beats = [
    prompt("Murder, dear heart! At {host}’s! Eight pounds, with supper.", [
      ("Oh, a murder mystery.", "You might have let me have the gasp."),
      ("Who died?", "The evening, chiefly."),
    ]),
    detail(
      "{corpse} played the corpse, and dropped off in the ___.",
      "Where did {corpse} play the corpse?",
      ["pantry", "library", "bath"],
      edit rng,
    ),
    detail(
      "Quite forgotten! Found on Monday by the ___. Such a scream.",
      "Who found {corpse} on Monday?",
      ["cleaner", "postman", "piano tuner"],
      edit rng,
    ),
    prompt("And it has won Best Performance. For lying down!", [
      ("Who did you play?", "The murderer. Nobody asked."),
      ("You were robbed.", "I once lay down for the whole of Act Two."),
    ]),
  ]
  Story { topic: "the murder", beats }
}

fn life_class(model: Str, teacher: Str, edit rng: Rng) -> Story {
  beats = [
    prompt("{model} has posed for the life class. Entirely as nature intended.", [
      ("How brave.", "In that hall? Heroic."),
      ("Were you there?", "I go for the light, darling."),
    ]),
    detail(
      "Nothing but a faraway look and one small ___.",
      "What did {model} pose with?",
      ["pineapple", "tambourine", "fern"],
      edit rng,
    ),
    detail(
      "Alas, the wrong night. It was {teacher}’s ___ class.",
      "What was {teacher} really teaching?",
      ["Spanish", "first aid", "upholstery"],
      edit rng,
    ),
    prompt("All far too polite to say so. It has now run since March.", [
      ("Somebody should tell them.", "One does not interrupt a performance."),
      ("How’s the class doing?", "Sold out, darling. Returns only."),
    ]),
  ]
  Story { topic: "the life class", beats }
}

fn memoir(author: Str, victim: Str, edit rng: Rng) -> Story {
  beats = [
    detail(
      "{author} has published a memoir! It is called “My Life in ___.”",
      "{author}’s memoir is about a life in what?",
      ["Carpets", "Drains", "Margarine"],
      edit rng,
    ),
    prompt("Every secret in the village, darling. Names, dates, diagrams.", [
      ("Are you in it?", "One footnote. Misspelt. I can’t speak of it."),
      ("Diagrams?", "One of them folds out."),
    ]),
    detail(
      "{victim}, ashen, bought every copy and hid them in a ___.",
      "Where did {victim} hide the books?",
      ["hearse", "horsebox", "windmill"],
      edit rng,
    ),
    prompt("Which made it a bestseller. There is to be a film.", [
      ("Will you audition?", "To play myself. They want someone taller."),
      ("Poor {victim}.", "Is saving up for all the seats."),
    ]),
  ]
  Story { topic: "the memoir", beats }
}

fn duel(challenger: Str, rival: Str, edit rng: Rng) -> Story {
  beats = [
    prompt("A duel, dear heart! {challenger} and {rival}, over a parking space.", [
      ("At dawn?", "Elevenish. They aren’t savages."),
      ("Were you a second?", "I am never second. I gave the prologue."),
    ]),
    detail(
      "The weapons, by ancient custom, were frozen ___.",
      "What did {challenger} and {rival} duel with?",
      ["mackerel", "éclairs", "sausages"],
      edit rng,
    ),
    detail(
      "Alas, my prologue ran long. They thawed, and a ___ took both.",
      "What made off with the duelling weapons?",
      ["spaniel", "seagull", "fox"],
      edit rng,
    ),
    prompt("But honour was satisfied. Both cars had been towed.", [
      ("How long did you speak?", "I cut it to the bone. Three hours."),
      ("Who got the space?", "I did, darling."),
    ]),
  ]
  Story { topic: "the duel", beats }
}

fn nativity(director: Str, angel: Str, edit rng: Rng) -> Story {
  beats = [
    prompt("{director} directed the nativity. I was passed over, but I don’t brood.", [
      ("Of course not.", "I have merely written to the bishop."),
      ("How was it?", "Biblical, darling. The plagues."),
    ]),
    detail(
      "A real donkey! It entered early, and ate the ___.",
      "What did {director}’s donkey eat?",
      ["manger", "myrrh", "script"],
      edit rng,
    ),
    detail(
      "And {angel}, as Gabriel, hung from the ___ until Boxing Day.",
      "What was {angel} left hanging from?",
      ["rafters", "belfry", "organ pipes"],
      edit rng,
    ),
    prompt("One could hear “Fear not” from the road. Ever more faintly.", [
      ("Did nobody help?", "We sent up mince pies, on a pole."),
      ("What a disaster.", "Ghastly. I went all four nights."),
    ]),
  ]
  Story { topic: "the nativity", beats }
}
