#!/usr/bin/env python3
"""Drops the beads of show 0, board 1 in the built site, and names each note from its samples.

sound.tests stops at the Speaker port. This covers what Web Audio makes of the tones.
"""
import cmath, sys
from chromium import Tab, run_in_browser

LANDINGS = [int(bin) for bin in """
7 6 7 5 6 6 5 5 6 7 3 5 7 4 7 4 7 5 8 5 3 5 4 6 7 7 6 7 7 6 5 6 8 6 7 9 6 7 7 4 8 5 6 3 3 2 6 8 5 6
6 5 5 5 2 6 4 5 5 5 6 8 4 8 8 10 7 3 8 8 4 10 3 8 5 7 6 8 4 7 8 6 5 6 4 3 5 3 2 5 4 9 1 7 2 6 4 7 5 3
""".split()]
SCALE = [196, 220, 247, 294, 330, 392, 440, 494, 587, 659, 784, 880, 988, 1175, 1319, 1568, 1760]
RATE = 16000

# The page gets eight frames a second by a clock of our own, and plays into a recording. So the
# samples don't depend on how fast this machine is.
RECORDER = """
let seconds = 0;
const tape = new OfflineAudioContext(1, 30 * RATE, RATE);
Object.defineProperties(tape, { currentTime: { get: () => seconds }, state: { value: "running" } });
window.AudioContext = function () { return tape; };
const waiting = [];
window.requestAnimationFrame = (frame) => waiting.push(frame);
const until = async (test) => { do await new Promise((go) => setTimeout(go)); while (!test()); };
window.record = async () => {
  while (seconds < 29) {
    await until(() => waiting.length);
    seconds += 1 / 8;
    for (const frame of waiting.splice(0)) frame(1000 * seconds);
  }
  window.samples = (await tape.startRendering()).getChannelData(0);
};
""".replace("RATE", str(RATE))


def record():
    tab = Tab(0, RECORDER)
    tab.click("Drop the beads")
    tab.run("void record()")
    tab.wait_for("window.samples")
    return tab.run("[...samples]")


def strength(samples, hertz):
    turn = 2j * cmath.pi * hertz / RATE
    return abs(sum(sample * cmath.exp(turn * i) for i, sample in enumerate(samples))) / len(samples)


# Four beads fall each second, and a note is named by its first sixteenth of a second.
samples = run_in_browser(record)
first = next((i for i, sample in enumerate(samples) if sample), 0)
heard = []
for start in range(first, len(samples), RATE // 4):
    strengths = [strength(samples[start:start + RATE // 16], hertz) for hertz in SCALE]
    if max(strengths) > 0.02:
        heard.append(strengths.index(max(strengths)))

if heard != LANDINGS:
    sys.exit(f"The beads fell in {LANDINGS}, but the notes were those of {heard}.")
