// Each card rings like a glass as it's played, with a note for its color.
import browser
import storage
import ./detour
import ./game
import ./rules/glass { Color }

// These are from one pentatonic scale, so any round sounds well.
table pitch(color: Color) -> F64 {
  :red   => 523.25
  :gold  => 659.25
  :green => 783.99
  :blue  => 880.0
}

live setting = storage.slot("sound", false)
pub live is_on = @setting.value

var audio: AudioContext? = none

pub fn toggle() {
  @setting.set(not @is_on)
  chime(:gold)
}

live last_play = game.board.plays.last()

task ring_for_cards {
  run while not detour.is_looking
  restart on @last_play

  if @last_play is some(play) { chime(play.color) }
}

fn chime(color: Color) {
  // A browser holds back notes until the first click, and would then play them all at once.
  if not @is_on or not window.navigator.user_activation.has_been_active { return }
  if @audio is none and window.supports("AudioContext") { @audio = AudioContext() }
  context = @audio else return

  // A faint overtone that isn't a harmonic is what makes it sound like glass.
  ring(context, pitch(color), 0.14, 1.6)
  ring(context, pitch(color) * 2.76, 0.03, 0.5)
}

fn ring(context: AudioContext, frequency: F64, loudness: F64, seconds: F64) {
  now = context.current_time
  tone = OscillatorNode(context, frequency: frequency, type: :sine)
  volume = GainNode(context)
  volume.gain.set_value_at_time(loudness, now)
  volume.gain.exponential_ramp_to_value_at_time(0.0001, now + seconds)
  tone.connect(volume)
  volume.connect(context.destination)
  tone.start(now)
  tone.stop(now + seconds)
}
