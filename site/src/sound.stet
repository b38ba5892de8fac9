// Each sound is brief and marks something that's also on screen. None repeats.
import browser
import storage

// If this can't be saved it still holds for the visit, which needs no warning.
live mute_setting = storage.slot("is_muted", false, shows_notice: false)
pub live is_muted = @mute_setting.value

// A browser allows sound only after a click or a key press, so this is made for the first coin.
var audio: AudioContext? = none

pub fn toggle() { @mute_setting.set(not @is_muted) }

pub fn coin() {
  play(2350.0, length: 0.12)
  play(3140.0, delay: 0.06, length: 0.25)
  play(130.0, delay: 0.24, length: 0.18, loudness: 0.3)
}

pub fn dead_line() { play(400.0, length: 1.6, loudness: 0.2) }

// A few wordless syllables, of uneven lengths, around this pitch.
pub fn murmur(hertz: Int) {
  var delay = 0.0
  for _ in 0..3 + Random.below(4) {
    length = F64(60 + Random.below(110)) / 1000.0
    play(F64(hertz + Random.below(hertz / 2)), delay: delay, length: 1.5 * length)
    delay += length
  }
}

// The times are in seconds.
fn play(hertz: F64, delay: F64 = 0.0, length: F64 = 0.1, loudness: F64 = 0.1) {
  if @is_muted { return }
  if @audio is none and window.supports("AudioContext") { @audio = AudioContext() }
  context = @audio else return

  start = context.current_time + delay
  tone = OscillatorNode(context, frequency: hertz, type: :triangle)
  volume = GainNode(context)
  volume.gain.set_value_at_time(0.0, start)
  volume.gain.linear_ramp_to_value_at_time(loudness, start + 0.01)
  volume.gain.exponential_ramp_to_value_at_time(0.001, start + length)
  tone.connect(volume)
  volume.connect(context.destination)
  tone.start(start)
  tone.stop(start + length)
}
