// The call that's being made: where the rules meet the real clock and the browser.
import random
import ./account
import ./rules/bill { Bill }
import ./rules/inner_clock { Reading }
import ./rules/meter { Meter }
import ./rules/phone_book { Caller, CallerId }
import ./rules/purse
import ./rules/saved_calls { BilledCall }
import ./sound
import ./talk/conversation { Conversation }
import ./talk/relatives { Relative }
import ./talk/script { Reply }
import ./window_events { WindowEvents }

pub type Stage = welcome | calling | billed

pub var meter = Meter([])
pub var conversation = Conversation(:dot, 0)

var caller_id: CallerId = 0
var call_id = 0
var first_read_at: Moment? = none

// Whoever dialled, or none if another tab has removed them since.
pub live caller: Caller? = account.book.find(@caller_id)

pub live stage: Stage = if @meter.line != :ended {
  :calling
} else if @meter.charges.is_empty() {
  :welcome
} else {
  :billed
}

pub live is_open = @meter.line is :open(_, _)
pub live replies: List<Reply> = if @is_open { @conversation.replies } else { [] }
pub live readings: List<Reading> = inner_clock.readings_of(@meter.charges)

pub live bill =
  Bill(@meter, @conversation.relative, @conversation.right_answers, @conversation.wrong_answers)

fn now_ms() -> Size { Clock.monotonic_micros() / 1000 }

pub fn dial(relative: Relative) {
  var rng = random.new(Random.below(1 << 40))
  @meter = Meter(purse.deal(edit rng))
  @conversation = Conversation(relative, rng.below(1 << 40))
  @caller_id = account.book.chosen_id
  @call_id = rng.below(1 << 50)
  @first_read_at = none
}

pub fn press() {
  paid_before_ms = @meter.paid_ms
  @meter.press(now_ms())
  if @meter.paid_ms > paid_before_ms and @meter.line is :open(turn, _) {
    sound.coin()
    catch_up()
    @conversation.turn_to(turn.activity)
    keep_talking()
  }
}

pub fn reply(index: Int) {
  if index >= @replies.size { return }
  @conversation.reply(index)
  keep_talking()
}

pub fn tell_operator(seconds_left: Size) { @meter.tell_operator(seconds_left * 1000) }

pub fn hang_up() { @meter.hang_up(now_ms()) }

pub fn put_bill_away() { @meter = Meter([]) }

// Another tab may have told the caller more, or forgotten what they'd heard.
fn catch_up() {
  if @caller is some(caller) {
    @conversation.catch_up(caller.progress(@conversation.relative))
  }
}

fn go_on() {
  catch_up()
  before = @conversation.progress
  @conversation.go_on()
  if @conversation.progress != before {
    account.save_gossip(@caller_id, @conversation.relative, @conversation.progress)
  }
}

action keep_talking() {
  restart if running

  loop {
    await sleep(Duration.from_ms(@conversation.pause_ms))
    if not @is_open { return }
    said_before = @conversation.transcript.size
    go_on()
    if @conversation.transcript.get(said_before)?.voice == :relative {
      sound.murmur(@conversation.relative.hertz)
    }
  }
}

task run_out {
  restart on @meter.line

  // A timer can wake a little early, so the meter has the last word.
  while @meter.line is :open(turn, since) {
    await sleep(Duration.from_ms(max(since + turn.coin.ms() - now_ms(), 1)))
    @meter.tick(now_ms())
  }
}

task sound_dead_line {
  run while @meter.line is :dead(_)

  sound.dead_line()
}

// Going to another window counts as leaving too, though the tab may still be in view.
task void_on_leaving {
  run while @is_open

  outcome = await WindowEvents.wait_for(["visibilitychange", "blur", "pagehide"])
  if outcome is :heard { @meter.leave_tab() }
}

// The page may be closed before the bill comes, so each reading is saved as it's made.
task save_call {
  restart on @readings.size, @stage

  if @readings.is_empty() { return }
  at = @first_read_at else Clock.now()
  @first_read_at = at
  account.save_call(@caller_id, BilledCall { id: @call_id, at, bill: @bill })
}
