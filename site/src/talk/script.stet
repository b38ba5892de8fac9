// The pieces that a conversation is made of.
import random { Rng }
import ../rules/rounds { lines_each }

pub type Voice = relative | caller | noise

// What the relative makes of a reply.
pub type Reaction = comeback(Text) | praise | correction(answer: Text) | unheard

pub data Reply { text: Text, reaction: Reaction }

// A question that has one right answer.
pub data Quiz { question: Text, answer: Text, decoys: List<Text> }

// One thing heard down the line. `quiz` is what may be asked later, to see who was listening.
pub data Beat {
  text: Text,
  voice: Voice = :relative,
  replies: List<Reply> = [],
  quiz: Quiz? = none,
}

pub data Story { topic: Text, beats: [Beat; lines_each] }

// Tells a story about these two neighbors, with details of its own choosing.
pub type Plot = fn(Str, Str, edit Rng) -> Story

pub fn remark(text: Str) -> Beat { Beat { text } }

// A remark that invites a reply. Each pair is what the caller may say, and what they'll get back.
pub fn prompt(text: Str, exchanges: List<(Text, Text)>) -> Beat {
  Beat {
    text,
    replies: exchanges.map(((said, heard)) => Reply { text: said, reaction: :comeback(heard) }),
  }
}

// Fills the blank in `text` with one of `choices`, and keeps the others as decoys for `question`.
pub fn detail(text: Str, question: Str, choices: List<Text>, edit rng: Rng) -> Beat {
  shuffled = rng.sample(choices, choices.size)
  Beat {
    text: text.replace("___", shuffled[0]),
    quiz: Quiz { question, answer: shuffled[0], decoys: shuffled[1..] },
  }
}

pub fn Quiz.to_beat(self, edit rng: Rng) -> Beat {
  var replies = @decoys.map(decoy => Reply { text: decoy, reaction: :correction(@answer) })
  replies.push(Reply { text: @answer, reaction: :praise })
  rng.shuffle(edit replies)
  Beat { text: @question, replies }
}

pub fn pick(edit rng: Rng, choices: List<Text>) -> Text {
  rng.choice(choices) else panic("there's nothing to pick from")
}
