// Plays the chimes. It's behind a port, so that tests can hear them.
import browser

pub type Chime = new_level | last_minute | break_time

pub port Speaker {
  // A browser allows sound only after a click or a key press, so this is called at each of those.
  wake()
  play(chime: Chime)
}

const seconds_per_note = 0.18

var audio: AudioContext? = none

pub data BrowserSpeaker {}

pub BrowserSpeaker is Speaker {
  fn wake(self) {
    if speaker.audio is none and window.supports("AudioContext") { speaker.audio = AudioContext() }
  }

  fn play(self, chime: Chime) {
    context = speaker.audio else return
    for i, frequency in notes(chime) {
      ring(context, frequency, context.current_time + seconds_per_note * F64(i))
    }
  }
}

fn notes(chime: Chime) -> List<F64> {
  match chime {
    :new_level => [523.25, 659.25, 783.99, 1046.5]
    :last_minute => [880.0, 880.0]
    :break_time => [783.99, 659.25, 523.25]
  }
}

fn ring(context: AudioContext, frequency: F64, at: F64) {
  tone = OscillatorNode(context, frequency: frequency, type: :triangle)
  volume = GainNode(context)
  volume.gain.set_value_at_time(0.3, at)
  volume.gain.exponential_ramp_to_value_at_time(0.001, at + 1.5)
  tone.connect(volume)
  volume.connect(context.destination)
  tone.start(at)
  tone.stop(at + 1.5)
}
