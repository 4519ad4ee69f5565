// The game's sounds, which are made on the spot.
import browser
import ./saves

const middle_c = 261.63
const pentatonic_semitones = [0, 2, 4, 7, 9]

// A browser allows sound only after a click or a key press, so this is made for the first note.
var audio: AudioContext? = none

// Each pip on a face is a note higher than the last, so a face can be counted by ear.
pub fn plink(pips_on_face: Int) { play(note(pips_on_face), 0.2) }

pub fn knock() { play(130.0, 0.09, loudness: 0.4) }

// A note for each die in the circle.
pub fn fanfare(dice: Int) {
  for step in 0..dice { play(note(5 + step), 0.7, delay: 0.2 + 0.11 * F64(step)) }
}

pub fn sigh() {
  play(196.0, 0.3, delay: 0.2)
  play(174.6, 0.5, delay: 0.4)
}

fn note(step: Int) -> F64 {
  semitones = 12 * (step / 5) + pentatonic_semitones[step % 5]
  middle_c * 2.0.pow(F64(semitones) / 12.0)
}

fn play(frequency: F64, seconds: F64, delay: F64 = 0.0, loudness: F64 = 0.14) {
  if not saves.settings.has_sound { return }
  if @audio is none and window.supports("AudioContext") { @audio = AudioContext() }
  context = @audio else return

  start = context.current_time + delay
  tone = OscillatorNode(context, frequency: frequency, type: :triangle)
  volume = GainNode(context)
  volume.gain.set_value_at_time(loudness, start)
  volume.gain.exponential_ramp_to_value_at_time(0.001, start + seconds)
  tone.connect(volume)
  volume.connect(context.destination)
  tone.start(start)
  tone.stop(start + seconds)
}
