// Each number rings its own note as it grows, so counting up and counting down sound different.
import browser
import storage
import ./clock { Number }

// The numbers are two octaves of a major scale, from middle C.
const lowest_note = 261.63
const semitones = [0, 2, 4, 5, 7, 9, 11]

live muted = storage.slot("seven-armed-guest.muted", false)
pub live is_muted = @muted.value

// A browser allows sound only after a click or a key press, so this is made for the first note.
var audio: AudioContext? = none

pub fn toggle() { @muted.set(not @is_muted) }

fn pitch(number: Number) -> F64 {
  steps = (number - 1) / 7 * 12 + semitones[(number - 1) % 7]
  lowest_note * (F64(steps) / 12.0).exp2()
}

expect pitch(6).is_near(440.0, 0.1) and pitch(13).is_near(880.0, 0.1)

pub fn ring(number: Number) {
  if @is_muted { return }
  if @audio is none and window.supports("AudioContext") { @audio = AudioContext() }
  context = @audio else return
  now = context.current_time
  tone = OscillatorNode(context, frequency: pitch(number), type: :sine)
  volume = GainNode(context)
  volume.gain.set_value_at_time(0.001, now)
  volume.gain.exponential_ramp_to_value_at_time(0.09, now + 0.015)
  volume.gain.exponential_ramp_to_value_at_time(0.001, now + 0.9)
  tone.connect(volume)
  volume.connect(context.destination)
  tone.start(now)
  tone.stop(now + 0.9)
}
