// Each cup rings as it lights, from a low note for red to a high one for violet.
import icons { Icon }
import storage
import ./rules/spectrum { Color }
import ./speaker { Speaker }

// These are in hertz. The scale is pentatonic, so any of its notes sound well together.
const notes = [523.25, 587.33, 659.25, 783.99, 880.0, 1046.5, 1174.66]

live is_on = storage.slot("one-flash-sound", true)

// A browser allows sound only after a click or a key press, so call this from one.
pub fn prepare() {
  if @is_on.value { Speaker.wake() }
}

pub fn ring(color: Color) {
  if not @is_on.value { return }
  Speaker.chime(notes[Int(color)])
}

fn toggle() {
  @is_on.set(not @is_on.value)
  prepare()
}

pub view SoundSwitch() {
  <button class="small ghost" on.click={toggle()}>
    if @is_on.value {
      <Icon name={icons.volume_2}/>"Sound on"
    } else {
      <Icon name={icons.volume_x}/>"Sound off"
    }
  </button>
}
