// The one way for the page to make a sound. It's a port, so that a test can listen.
import browser

// A tone is struck after `delay` seconds, and fades over `length`. Its pan is -1 at the far left.
pub data Tone { frequency: F64, pan: F64, volume: F64, length: F64, delay: F64 }

pub port Speaker {
  // A browser allows sound only after a click or a key press, so this has to be called from one.
  wake()

  // This is silent until the speaker has been woken.
  ring(tone: Tone)
}

var audio: AudioContext? = none

pub data WebAudio {}

pub WebAudio is Speaker {
  fn wake(self) { start_audio() }

  fn ring(self, tone: Tone) {
    context = speaker.audio else return
    start = context.current_time + tone.delay
    wave = OscillatorNode(context, frequency: tone.frequency)
    envelope = GainNode(context, gain: 0.0)
    envelope.gain.set_value_at_time(0.0, start)
    envelope.gain.linear_ramp_to_value_at_time(tone.volume, start + 0.003)
    envelope.gain.exponential_ramp_to_value_at_time(0.0005, start + tone.length)
    panner = StereoPannerNode(context, pan: tone.pan)
    wave.connect(envelope)
    envelope.connect(panner)
    panner.connect(context.destination)
    wave.start(start)
    wave.stop(start + tone.length)
  }
}

action start_audio() {
  overlap if running

  if @audio is none and window.supports("AudioContext") { @audio = AudioContext() }
  context = @audio else return

  // A phone suspends the sound for a call. If it won't resume, the game goes on in silence.
  if context.state != :running {
    await context.resume() catch _ { return }
  }
}
