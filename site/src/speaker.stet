// The device's sound. It's behind a port so that a test can tell what was played.
import browser

pub port Speaker {
  // A browser allows sound only after a click or a key press, so call this from one.
  wake()

  // This is silent until the speaker has been woken.
  chime(hertz: F64)
}

var audio: AudioContext? = none

pub data WebAudio {}

pub WebAudio is Speaker {
  fn wake(self) {
    if speaker.audio is none and window.supports("AudioContext") { speaker.audio = AudioContext() }
  }

  fn chime(self, hertz: F64) {
    context = speaker.audio else return
    now = context.current_time
    tone = OscillatorNode(context, frequency: hertz)
    volume = GainNode(context)
    volume.gain.set_value_at_time(0.0001, now)
    volume.gain.exponential_ramp_to_value_at_time(0.1, now + 0.01)
    volume.gain.exponential_ramp_to_value_at_time(0.0001, now + 2.5)
    tone.connect(volume)
    volume.connect(context.destination)
    tone.start(now)
    tone.stop(now + 2.5)
  }
}
