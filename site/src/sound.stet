// The machines' noises. They're off until the player turns them on.
import browser
import storage

live setting = storage.slot("sound", false)
pub live is_on = @setting.value

// A browser allows sound only after a click or a key press, so this is made for the first tone.
var audio: AudioContext? = none

pub fn toggle() {
  @setting.set(not @is_on)
  play_printing()
}

pub fn play_printing() {
  for step in 0..4 {
    beep(170.0 + 25.0 * F64(step % 2), :square, at: 0.06 * F64(step), seconds: 0.04)
  }
}

// A calling tone, an answering tone, and then the warble of two modems agreeing.
pub fn play_handshake() {
  beep(1100.0, :sine, at: 0.0, seconds: 0.25)
  beep(2100.0, :sine, at: 0.3, seconds: 0.3)
  for step in 0..24 {
    frequency = if step * 7 % 5 < 2 { 1650.0 } else { 1850.0 }
    beep(frequency, :sine, at: 0.65 + 0.03 * F64(step), seconds: 0.03)
  }
}

fn beep(frequency: F64, shape: OscillatorType, at: F64 = 0.0, seconds: F64 = 0.1) {
  if not @is_on { return }
  if @audio is none and window.supports("AudioContext") { @audio = AudioContext() }
  context = @audio else return
  tone = OscillatorNode(context, frequency: frequency, type: shape)
  volume = GainNode(context, gain: 0.03)
  tone.connect(volume)
  volume.connect(context.destination)
  tone.start(context.current_time + at)
  tone.stop(context.current_time + at + seconds)
}
