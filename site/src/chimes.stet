// The sounds of the dining room: a knock for a swap that earns nothing, and a ring for each tip.
import browser
import storage

live choice = storage.slot("chimes", true)
pub live are_on = @choice.value

// A browser allows sound only after a click or a key press, so this is made for the first swap.
var audio: AudioContext? = none

pub fn toggle() { @choice.set(not @are_on) }

pub fn announce_swap(tips: Int) {
  if not @are_on { return }
  if tips == 0 { ring(220.0, delay: 0.0, seconds: 0.2) }

  // The delay lets the sound land on its plate first.
  for tip in 0..tips {
    ring(1046.5 + 521.5 * F64(tip), delay: 0.35 + 0.12 * F64(tip), seconds: 0.8)
  }
}

fn ring(frequency: F64, delay: F64, seconds: F64) {
  if @audio is none and window.supports("AudioContext") { @audio = AudioContext() }
  context = @audio else return
  start = context.current_time + delay
  tone = OscillatorNode(context, frequency: frequency, type: :triangle)
  volume = GainNode(context)
  volume.gain.set_value_at_time(0.08, start)
  volume.gain.exponential_ramp_to_value_at_time(0.001, start + seconds)
  tone.connect(volume)
  volume.connect(context.destination)
  tone.start(start)
  tone.stop(start + seconds)
}
