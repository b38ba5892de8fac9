// Uncle Monty's stories.
import random { Rng }
import ../script { Plot, Story, detail, prompt, remark }

pub const plots: List<Plot> = [funeral, gnome]

fn funeral(mourner: Str, rival: Str, edit rng: Rng) -> Story {
  beats = [
    prompt("{mourner} went to the wrong funeral on Friday.", [
      ("And slipped out quietly?", "If only."),
      ("Easily done.", "The next part isn’t."),
    ]),
    detail(
      "Gave a speech! Called him a gifted ___. Never met the man.",
      "What did {mourner} call the dead man?",
      ["dancer", "plumber", "baritone"],
      edit rng,
    ),
    detail(
      "The widow was so moved, she’s handed over his ___.",
      "What did the widow give {mourner}?",
      ["caravan", "ferrets", "trombone"],
      edit rng,
    ),
    prompt("Now {rival} has started going to three a week.", [
      ("Any luck?", "A ham and two umbrellas."),
      ("That’s disgraceful.", "Shocking. I’m getting a lift to Monday’s."),
    ]),
  ]
  Story { topic: "the funeral", beats }
}

fn gnome(owner: Str, thief: Str, edit rng: Rng) -> Story {
  beats = [
    prompt("{owner}’s gnome has been kidnapped. There’s a note.", [
      ("Have the police been?", "They stayed for lunch."),
      ("Is he all right?", "They’ve sent back his little rod."),
    ]),
    detail(
      "They don’t want money. They want the ___ recipe.",
      "Which recipe was the gnome’s ransom?",
      ["chutney", "trifle", "flapjack"],
      edit rng,
    ),
    prompt("Only it’s written on the back of {thief}’s gas bill.", [
      ("So, case closed?", "No, we’re all enjoying it too much."),
      ("How big was the bill?", "Enormous. That’s the real story."),
    ]),
    remark("{owner} has paid up, but left out the sugar."),
  ]
  Story { topic: "the gnome", beats }
}
