// Each bin has its own note, from low on the left to high on the right, so a heap can be heard.
import ./memory
import ./rules/pile { Bin, bin_count }
import ./speaker { Speaker, Tone }

const lowest_note = 196.0
const pentatonic_steps = [0, 2, 4, 7, 9]

pub fn wake() { Speaker.wake() }

// One bead rings in the slot, while the next rattles among the pegs.
pub fn play_bead(bin: Bin) {
  play(pitch_of(bin), pan_of(bin), volume: 0.2, length: 0.6)
  play(4.0 * pitch_of(bin), pan_of(bin), volume: 0.02, length: 0.12)
  for click in 1..=3 {
    delay = F64(45 * click + Random.below(25)) / 1000.0
    play(F64(2200 + Random.below(1500)), 0.0, volume: 0.025, length: 0.02, delay: delay)
  }
}

pub fn play_hop() {
  play(F64(900 + Random.below(300)), 0.0, volume: 0.06, length: 0.05)
}

pub fn play_flourish() {
  for index, bin in [3, 5, 7, 8, 10] {
    play(pitch_of(bin), 0.0, volume: 0.12, length: 1.0, delay: 0.13 * F64(index))
  }
}

fn pitch_of(bin: Bin) -> F64 {
  semitones = 12 * (bin / 5) + pentatonic_steps[bin % 5]
  lowest_note * (F64(semitones) / 12.0).exp2()
}

fn pan_of(bin: Bin) -> F64 { 1.6 * F64(bin) / F64(bin_count - 1) - 0.8 }

fn play(frequency: F64, pan: F64, volume: F64 = 0.1, length: F64 = 0.1, delay: F64 = 0.0) {
  if memory.is_muted { return }
  Speaker.ring(Tone { frequency, pan, volume, length, delay })
}
