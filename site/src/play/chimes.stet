// Plays each phase's tune through the browser's Web Audio.
import browser
import ../rules/evening { Phase }
import ../saved
import ./tunes { tune }

const seconds_per_note = 0.14
const ring_seconds = 0.7

// A browser allows sound only after a click or a key press, so this is made for the first note.
var audio: AudioContext? = none

pub fn announce(phase: Phase) {
  if not saved.settings.is_muted { play(tune(phase)) }
}

fn play(pitches: [F64]) {
  if pitches.is_empty() or is_too_soon() { return }
  if @audio is none and window.supports("AudioContext") { @audio = AudioContext() }
  context = @audio else return
  for at, pitch in pitches {
    ring(context, pitch, context.current_time + F64(at) * seconds_per_note)
  }
}

// After a reload, Winnie plays on before any click. Her notes would all sound together at the
// first.
fn is_too_soon() -> Bool {
  window.supports("UserActivation") and not window.navigator.user_activation.has_been_active
}

fn ring(context: AudioContext, pitch: F64, start: F64) {
  tone = OscillatorNode(context, frequency: pitch, type: :triangle)
  volume = GainNode(context, gain: 0.0)
  volume.gain.set_target_at_time(0.12, start, 0.005)
  volume.gain.set_target_at_time(0.0, start + 0.03, ring_seconds / 6.0)
  tone.connect(volume)
  volume.connect(context.destination)
  tone.start(start)
  tone.stop(start + ring_seconds)
}
