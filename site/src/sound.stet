// Each cup rings as it lights, from a low note for red to a high one for violet.
import browser
import icons { Icon }
import storage
import ./rules/spectrum { Color }

// These are in hertz. The scale is pentatonic, so any of its notes sound well together.
const notes = [523.25, 587.33, 659.25, 783.99, 880.0, 1046.5, 1174.66]

live is_on = storage.slot("one-flash-sound", true)

var audio: AudioContext? = none

// A browser allows sound only after a click or a key press, so call this from one.
pub fn prepare() {
  if @is_on.value and @audio is none and window.supports("AudioContext") { @audio = AudioContext() }
}

pub fn ring(color: Color) {
  if not @is_on.value { return }
  context = @audio else return
  now = context.current_time
  tone = OscillatorNode(context, frequency: notes[Int(color)])
  volume = GainNode(context)
  volume.gain.set_value_at_time(0.0001, now)
  volume.gain.exponential_ramp_to_value_at_time(0.1, now + 0.01)
  volume.gain.exponential_ramp_to_value_at_time(0.0001, now + 2.5)
  tone.connect(volume)
  volume.connect(context.destination)
  tone.start(now)
  tone.stop(now + 2.5)
}

pub view SoundSwitch() {
  <button class="small ghost" on.click={@is_on.set(not @is_on.value)}>
    if @is_on.value {
      <Icon name={icons.volume_2}/>"Sound on"
    } else {
      <Icon name={icons.volume_x}/>"Sound off"
    }
  </button>
}
