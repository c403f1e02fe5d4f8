import test_tabs { BrowserTab, becomes_true, css, wait }
import ./player { draw, open_game, watch_beads }
import ./rules/samples { landings_of }

test "the notes rise and move right from bin to bin, by an octave every five" {
  for bin in 1..bin_count {
    expect pitch_of(bin) > pitch_of(bin - 1) and pan_of(bin) > pan_of(bin - 1)
  }

  expect pitch_of(5).is_near(392.0, 0.001) and pan_of(8).is_near(0.0, 0.001)
}

// A real speaker would lose a tone that came before it was woken.
shared type FakeSpeaker { is_awake: Bool = false }

FakeSpeaker is Speaker {
  fn wake(edit self) { @is_awake = true }
  fn ring(self, _tone: Tone) { expect @is_awake }
}

fn tones() -> List<Tone> { Speaker.ring.calls.map(call => call.args.tone) }

// Each bin's note in hertz, written out, and not taken from the code that plays it.
const scale = [
  196, 220, 247, 294, 330, 392, 440, 494, 587, 659, 784, 880, 988, 1175, 1319, 1568, 1760,
]

// The bins that a listener would name, by the loud notes. Each has to come from its bin's place.
fn bins_heard() -> List<Bin> {
  tones().filter(tone => tone.volume > 0.15).map(note => {
    bin = scale.find_where(hertz => note.frequency.is_near(F64(hertz), 0.5))
      else panic("out of tune")
    expect note.pan.is_near(F64(bin - 8) / 10.0, 0.001) and note.delay == 0.0 and note.length > 0.1
    Bin(bin)
  })
}

test "a hundred notes ring in order, each for its bin" with test_tabs, Speaker = FakeSpeaker {} {
  set_time_limit(5m)
  watch_beads(open_game("/?show=0"))
  expect bins_heard() == landings_of(0, 1)
}

// Goes on from the last bead to the last hop, and returns how many tones rang before the hops and
// during them.
fn tones_after_drawing(tab: BrowserTab) -> (Int, Int) {
  draw(tab, [(1, 100), (10, 100)])
  at_lift = tones().size
  tab.click("Lift the curtain")
  wait(1s)
  at_first_hop = tones().size
  expect becomes_true(60s, () => tab.is_visible("Next board"))
  (at_first_hop - at_lift, tones().size - at_first_hop)
}

test "with the sound off, nothing sounds at all" with test_tabs, Speaker = FakeSpeaker {} {
  set_time_limit(5m)
  tab = open_game("/?show=0")
  tab.click("Turn sound off")
  watch_beads(tab)
  expect tones_after_drawing(tab) == (0, 0) and tones().is_empty()
}

fn beads_seen(tab: BrowserTab) -> Int {
  tab.texts(css(".tally"))[0].cut(' ').0.to_int() else panic("there's no tally")
}

test "the switch silences just the beads in between" with test_tabs, Speaker = FakeSpeaker {} {
  set_time_limit(5m)
  tab = open_game("/?show=0")
  tab.click("Turn sound off")
  tab.click("Drop the beads")
  var switched = List<Int>()
  for label in ["Turn sound on", "Turn sound off", "Turn sound on"] {
    wait(8s)
    tab.click(label)
    switched.push(beads_seen(tab))
  }

  expect 0 < switched[0] < switched[1] < switched[2] < 100
  expect becomes_true(60s, () => tab.is_visible("Now draw the heap"))
  fell = landings_of(0, 1)
  expect bins_heard() == fell[switched[0]..switched[1]] + fell[switched[2]..]
  (flourish, hops) = tones_after_drawing(tab)
  expect flourish == 5 and hops > 0
}
