// The sound of a spoon on a pipe.
import browser
import ./rules/exchange { Exchange }

pub var is_on = false

// A browser allows sound only after a click, so this is made when it's first turned on.
var audio: AudioContext? = none

// A struck pipe rings at these multiples of its lowest note.
const overtones = [1.0, 2.76, 5.4]

pub fn toggle() {
  if @audio is none and window.supports("AudioContext") { @audio = AudioContext() }
  @is_on = not @is_on
}

// Each player has a note and a side of their own.
pub fn knock(talk: Exchange) {
  (pitch, pan) = if talk.knocker() == :upstairs { (440.0, -0.6) } else { (294.0, 0.6) }
  rise = if talk.purpose == :question { 1.0 + F64(talk.signal.clock) / 120.0 } else { 1.0 }
  clank(pitch * rise, 0.12 * F64(talk.purpose.force), pan)
}

// `pan` goes from -1 on the left to 1 on the right.
fn clank(pitch: F64, loudness: F64, pan: F64) {
  context = @audio else return
  if not @is_on { return }

  now = context.current_time
  panner = StereoPannerNode(context, pan: pan)
  panner.connect(context.destination)
  for overtone in overtones {
    tone = OscillatorNode(context, frequency: pitch * overtone)
    volume = GainNode(context)
    volume.gain.set_value_at_time(loudness / overtone, now)
    volume.gain.exponential_ramp_to_value_at_time(0.0001, now + 0.6 / overtone.sqrt())
    tone.connect(volume)
    volume.connect(panner)
    tone.start(now)
    tone.stop(now + 0.6)
  }
}
