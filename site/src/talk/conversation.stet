// Decides what's said next, and when. It's never told how long a coin lasts or how much of it has
// gone, so nothing that's said can be a hint.
import random { Rng }
import ../rules/purse { Activity }
import ../rules/rhythm { Rhythm }
import ../rules/rounds { Place, Progress }
import ./gossip
import ./questions
import ./relatives { Errand, Relative }
import ./script { Beat, Quiz, Reply, Story, Voice, pick, remark }

// The least time that's allowed for each thing. On average, the rhythm doubles it.
const breath_ms = 400
const reading_ms_per_letter = 20
const choosing_ms = 1500
const lull_ms = 4500

const into_the_silence: List<Reply> = [
  Reply { text: "Hello?", reaction: :unheard },
  Reply { text: "I’m on a pay phone…", reaction: :unheard },
]

pub data Said { key id: Int, voice: Voice, text: Text }

pub type Conversation {
  pub readonly relative: Relative,
  pub readonly transcript: List<Said> = [],
  pub readonly replies: List<Reply> = [],
  // How long to wait before `go_on`, unless the caller replies first.
  pub readonly pause_ms: Int = 0,
  pub readonly right_answers: Int = 0,
  pub readonly wrong_answers: Int = 0,
  pub readonly progress: Progress = Progress(),
  rng: Rng,
  rhythm: Rhythm = Rhythm(),
  activity: Activity = :gossip,
  // What has to be said before the activity carries on.
  upcoming: List<Beat> = [],
  apology: Text? = none,
  questions: List<Beat> = [],
  // The details that were heard in this call, and haven't been asked about.
  heard: List<Quiz> = [],
  errands: List<Errand> = [],
}

pub fn Conversation.new(relative: Relative, seed: Int) -> Conversation {
  Conversation { relative, rng: random.new(seed) }
}

// Carries on from what the caller has heard in other calls.
pub fn Conversation.catch_up(edit self, progress: Progress) { @progress = progress }

pub fn Conversation.turn_to(edit self, activity: Activity) {
  opening = if @transcript.is_empty() { some(@relative.manner().greeting) } else { @apology.take() }
  @activity = activity
  @upcoming.clear()
  @rhythm.change_pace(edit @rng)

  var lead = @lead_in()
  if opening is some(words) { lead.text = "{words} {lead.text}" }
  @say(lead)
}

pub fn Conversation.go_on(edit self) {
  if not @upcoming.is_empty() {
    @say(@upcoming.remove(0))
    return
  }

  match @activity {
    :gossip => @say(@next_gossip())
    :questions if @replies.is_empty() => @say(@next_question())
    :questions => @say(Beat { text: pick(edit @rng, @relative.manner().nags), replies: @replies })
    :silence => @pause(lull_ms)
  }
}

pub fn Conversation.reply(edit self, index: Int) {
  reply = @replies.get(index) else return
  @replies.clear()
  @write_down(:caller, reply.text)
  if @react_to(reply) is some(words) { @upcoming.insert(0, remark(words)) }
  @pause(if @activity == :silence { lull_ms } else { breath_ms })
}

fn Conversation.react_to(edit self, reply: Reply) -> Text? {
  match reply.reaction {
    :comeback(words) => words
    :unheard => none
    :praise => {
      @right_answers += 1
      pick(edit @rng, @relative.manner().praise)
    }
    :correction(answer) => {
      @wrong_answers += 1
      "{pick(edit @rng, @relative.manner().scorn)} You mean “{answer}.”"
    }
  }
}

fn Conversation.lead_in(edit self) -> Beat {
  match @activity {
    :gossip if @progress.broken_off() is some(place) =>
      remark("Where was I? Oh yes, {@story_at(place).topic}.")
    :gossip => remark(pick(edit @rng, @relative.manner().gossip_leads))
    :questions => remark(pick(edit @rng, @relative.manner().question_leads))
    :silence => @leave_on_errand()
  }
}

fn Conversation.leave_on_errand(edit self) -> Beat {
  if @errands.is_empty() { @errands = @relative.manner().errands }
  errand = @errands.remove(@rng.below(@errands.size))
  @apology = errand.apology
  @upcoming.push(Beat { text: errand.noise, voice: :noise })
  Beat { text: errand.excuse, replies: into_the_silence }
}

fn Conversation.next_gossip(edit self) -> Beat {
  place = @progress.hear_line(edit @rng)
  beat = @story_at(place).beats[place.line]
  if beat.quiz is some(quiz) {
    // A new round can retell a story in the same call, and a question mustn't have two answers.
    @heard.retain(earlier => earlier.question != quiz.question)
    @heard.push(quiz)
  }

  beat
}

fn Conversation.story_at(self, place: Place) -> Story {
  gossip.story(@relative, place.story, place.seed)
}

fn Conversation.next_question(edit self) -> Beat {
  // The latest detail may still be on the screen, so it's saved for later.
  if @heard.size > 1 and @rng.chance(0.5) { return @heard.remove(0).to_beat(edit @rng) }
  if @questions.is_empty() { @questions = questions.batch(edit @rng) }
  @questions.remove(0)
}

fn Conversation.say(edit self, beat: Beat) {
  @write_down(beat.voice, beat.text)
  @replies = beat.replies

  reading_ms = breath_ms + reading_ms_per_letter * beat.text.char_count()
  @pause(reading_ms + waiting_ms(@activity, not beat.replies.is_empty()))
}

table waiting_ms(activity: Activity, has_replies: Bool) -> Size {
  :silence   | _    => lull_ms
  :questions | true => lull_ms
  :gossip    | true => choosing_ms
  _          | _    => 0
}

fn Conversation.write_down(edit self, voice: Voice, text: Str) {
  @transcript.push(Said { id: @transcript.size, voice, text })
}

fn Conversation.pause(edit self, least_ms: Size) {
  @pause_ms = @rhythm.next_pause(least_ms, edit @rng)
}
