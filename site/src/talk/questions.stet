// Tricky questions: puzzles that have a right answer, and loaded ones that have none.
import random { Rng }
import ./gossip { neighbors }
import ./script { Beat, Quiz, pick, prompt }

// A shuffled handful, with one puzzle of each kind.
pub fn batch(edit rng: Rng) -> List<Beat> {
  puzzles = [
    change(rng.between(2, 4), 10 * rng.between(11, 23)),
    roast(15 * rng.between(8, 20), 5 * rng.between(13, 23)),
    wedding(pick(edit rng, neighbors), rng.between(1936, 1949), rng.between(23, 38)),
    bin_day(rng.below(7), rng.between(9, 13)),
    kinship(edit rng),
  ]
  var beats = rng.sample(loaded_questions, 2)
  for puzzle in puzzles { beats.push(puzzle.to_beat(edit rng)) }
  rng.shuffle(edit beats)
  beats
}

// The decoys are `step` apart. The answer isn't always the middle one, which would give it away.
fn sum_quiz(question: Str, answer: Int, step: Int, write: fn(Int) -> Text) -> Quiz {
  lowest = answer - step * (answer / step % 3)
  decoys = List.filled_by(3, i => lowest + step * i).filter(choice => choice != answer)
  Quiz { question, answer: write(answer), decoys: decoys.map(decoy => write(decoy)) }
}

fn pounds(pence: Int) -> Text { "£{pence / 100}.{(pence % 100).zero_pad(2)}" }

fn time_of_day(minutes: Int) -> Text { "{minutes / 60}:{(minutes % 60).zero_pad(2)}" }

fn change(pies: Int, pence_each: Int) -> Quiz {
  question = "I got {pies} pies at {pounds(pence_each)} each. What’s my change from £10?"
  sum_quiz(question, 1000 - pies * pence_each, 20, pounds)
}

fn roast(start: Int, minutes: Int) -> Quiz {
  question =
    "The chicken went in at {time_of_day(start)} and needs {minutes} minutes. When’s it done?"
  sum_quiz(question, start + minutes, 10, time_of_day)
}

fn wedding(name: Str, born: Int, years: Int) -> Quiz {
  question = "{name} was born in {born} and eloped in {born + years}. How many years is that?"
  sum_quiz(question, years, 2, count => "{count}")
}

const days: List<Text> = [
  "Monday", "Tuesday", "Wednesday", "Thursday", "Friday", "Saturday", "Sunday",
]

fn bin_day(last_day: Int, gap: Int) -> Quiz {
  question = "The bins went on {days[last_day]}, and they’re due {gap} days later. What day’s that?"
  sum_quiz(question, last_day + gap, 1, day => days[day % 7])
}

const riddles = [
  ("your mother’s brother’s only sister", "My mother"),
  ("your father’s sister’s daughter", "My cousin"),
  ("your mother’s mother’s other daughter", "My aunt"),
  ("your sister’s father’s brother’s wife", "My aunt"),
  ("your brother’s mother’s niece", "My cousin"),
]

fn kinship(edit rng: Rng) -> Quiz {
  (riddle, answer) = riddles[rng.below(riddles.size)]
  choices: List<Text> = ["My mother", "My aunt", "My cousin"]
  Quiz {
    question: "I’m doing the family tree. Who’s {riddle}?",
    answer,
    decoys: choices.filter(choice => choice != answer),
  }
}

const loaded_questions: List<Beat> = [
  prompt("That jumper I sent, the one you love. What colour is it?", [
    ("Blue?", "It was a toaster."),
    ("It’s hard to put into words.", "It would be. It was a toaster."),
  ]),
  prompt("Whose gravy is better, mine or your mother’s?", [
    ("Yours.", "I’ll tell her you said so."),
    ("Hers.", "I see. I’m just making a note."),
    ("You’re breaking up.", "I can hear you perfectly."),
  ]),
  prompt("When I go, do you want the stuffed otter or the debts?", [
    ("The otter.", "That was quick. Been thinking about it?"),
    ("You’ll outlive us all.", "The debts, then."),
  ]),
  prompt("You haven’t forgotten what tomorrow is, have you?", [
    ("Happy birthday!", "It’s my feet. The birthday was in March."),
    ("Of course not.", "Good. Bring your own gloves."),
  ]),
  prompt("What is it you actually do all day? People ask.", [
    ("Mostly meetings.", "I’ll go on saying you’re a pilot."),
    ("I’m not sure either.", "Well, don’t let them find out."),
  ]),
  prompt("Are you coming for Christmas, or shall I just sit here?", [
    ("I’m coming.", "Lovely. You’re in with the dog."),
    ("I’ll have to check.", "I’ll buy the one sprout, then."),
  ]),
]
