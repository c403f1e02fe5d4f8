// Each bin has its own note, from low on the left to high on the right, so a heap can be heard.
import browser
import ./memory
import ./rules/pile { Bin, bin_count }

const lowest_note = 196.0
const pentatonic_steps = [0, 2, 4, 7, 9]

var audio: AudioContext? = none

// A browser allows sound only after a click or a key press, so this has to be called from one.
pub action wake() {
  overlap if running

  if @audio is none and window.supports("AudioContext") { @audio = AudioContext() }
  context = @audio else return

  // A phone suspends the sound for a call. If it won't resume, the game goes on in silence.
  if context.state != :running {
    await context.resume() catch _ { return }
  }
}

// One bead rings in the slot, while the next rattles among the pegs.
pub fn play_bead(bin: Bin) {
  play(pitch_of(bin), pan_of(bin), volume: 0.2, length: 0.6)
  play(4.0 * pitch_of(bin), pan_of(bin), volume: 0.02, length: 0.12)
  for click in 1..=3 {
    delay = F64(45 * click + Random.below(25)) / 1000.0
    play(F64(2200 + Random.below(1500)), 0.0, volume: 0.025, length: 0.02, delay: delay)
  }
}

pub fn play_hop() {
  play(F64(900 + Random.below(300)), 0.0, volume: 0.06, length: 0.05)
}

pub fn play_flourish() {
  for index, bin in [3, 5, 7, 8, 10] {
    play(pitch_of(bin), 0.0, volume: 0.12, length: 1.0, delay: 0.13 * F64(index))
  }
}

fn pitch_of(bin: Bin) -> F64 {
  semitones = 12 * (bin / 5) + pentatonic_steps[bin % 5]
  lowest_note * (F64(semitones) / 12.0).exp2()
}

fn pan_of(bin: Bin) -> F64 { 1.6 * F64(bin) / F64(bin_count - 1) - 0.8 }

fn play(frequency: F64, pan: F64, volume: F64 = 0.1, length: F64 = 0.1, delay: F64 = 0.0) {
  if memory.is_muted { return }
  context = @audio else return
  start = context.current_time + delay
  tone = OscillatorNode(context, frequency: frequency)
  envelope = GainNode(context, gain: 0.0)
  envelope.gain.set_value_at_time(0.0, start)
  envelope.gain.linear_ramp_to_value_at_time(volume, start + 0.003)
  envelope.gain.exponential_ramp_to_value_at_time(0.0005, start + length)
  panner = StereoPannerNode(context, pan: pan)
  tone.connect(envelope)
  envelope.connect(panner)
  panner.connect(context.destination)
  tone.start(start)
  tone.stop(start + length)
}
