#!/usr/bin/env python3
"""Drops the beads of show 0, board 1 in the built site, and names each note from its samples.

sound.tests stops at the Speaker port. This covers what Web Audio makes of the tones.
"""
import cmath, http.server, json, os, pathlib, queue, shutil, subprocess, sys, tempfile, threading

LANDINGS = [int(bin) for bin in """
7 6 7 5 6 6 5 5 6 7 3 5 7 4 7 4 7 5 8 5 3 5 4 6 7 7 6 7 7 6 5 6 8 6 7 9 6 7 7 4 8 5 6 3 3 2 6 8 5 6
6 5 5 5 2 6 4 5 5 5 6 8 4 8 8 10 7 3 8 8 4 10 3 8 5 7 6 8 4 7 8 6 5 6 4 3 5 3 2 5 4 9 1 7 2 6 4 7 5 3
""".split()]
SCALE = [196, 220, 247, 294, 330, 392, 440, 494, 587, 659, 784, 880, 988, 1175, 1319, 1568, 1760]
RATE = 16000
SITE = pathlib.Path(os.environ["SITE"])

# The page gets eight frames a second by a clock of our own, and plays into a recording. So the
# samples don't depend on how fast this machine is.
RECORDER = """
let now = 0;
const tape = new OfflineAudioContext(1, 30 * RATE, RATE);
Object.defineProperties(tape, { currentTime: { get: () => now }, state: { value: "running" } });
window.AudioContext = function () { return tape; };
const waiting = [];
window.requestAnimationFrame = (frame) => waiting.push(frame);
const until = async (test) => { do await new Promise((go) => setTimeout(go)); while (!test()); };
(async () => {
  await until(() => document.querySelector("button.primary"));
  document.querySelector("button.primary").click();
  while (now < 29) {
    await until(() => waiting.length);
    now += 1 / 8;
    for (const frame of waiting.splice(0)) frame(1000 * now);
  }
  const samples = (await tape.startRendering()).getChannelData(0);
  fetch("/", { method: "POST", body: JSON.stringify([...samples]) });
})();
""".replace("RATE", str(RATE))


def record():
    recordings = queue.Queue()
    page = (SITE / "index.html").read_text()
    page = page.replace("<script", '<script src="recorder.js"></script><script', 1)
    changed = {"/?show=0": ("text/html", page), "/recorder.js": ("text/javascript", RECORDER)}

    class Site(http.server.SimpleHTTPRequestHandler):
        def do_GET(self):
            self.reply(*changed[self.path]) if self.path in changed else super().do_GET()

        def do_POST(self):
            body = self.rfile.read(int(self.headers["Content-Length"]))
            self.reply("text/plain", "")
            recordings.put(json.loads(body))

        def reply(self, kind, text):
            self.send_response(200)
            self.send_header("Content-Type", kind)
            self.end_headers()
            self.wfile.write(text.encode())

    server = http.server.ThreadingHTTPServer(("127.0.0.1", 0), lambda *a: Site(*a, directory=SITE))
    threading.Thread(target=server.serve_forever, daemon=True).start()
    chromium = os.getenv("CHROME") or os.getenv("CHROME_PATH") or shutil.which("chromium")
    if not chromium:
        sys.exit("Put chromium on PATH, or set CHROME_PATH.")
    flags = ["--no-sandbox"] if os.getenv("STET_NO_BROWSER_SANDBOX") else []
    with tempfile.TemporaryDirectory(ignore_cleanup_errors=True) as profile:
        browser = subprocess.Popen([
            chromium, "--headless", *flags, "--disable-background-networking",
            f"--user-data-dir={profile}", f"http://127.0.0.1:{server.server_port}/?show=0",
        ], stderr=subprocess.DEVNULL)
        try:
            return recordings.get(timeout=180)
        finally:
            browser.terminate()
            browser.wait()


def strength(samples, hertz):
    turn = 2j * cmath.pi * hertz / RATE
    return abs(sum(sample * cmath.exp(turn * i) for i, sample in enumerate(samples))) / len(samples)


# Four beads fall each second, and a note is named by its first sixteenth of a second.
samples = record()
first = next((i for i, sample in enumerate(samples) if sample), 0)
heard = []
for start in range(first, len(samples), RATE // 4):
    strengths = [strength(samples[start:start + RATE // 16], hertz) for hertz in SCALE]
    if max(strengths) > 0.02:
        heard.append(strengths.index(max(strengths)))

if heard != LANDINGS:
    sys.exit(f"The beads fell in {LANDINGS}, but the notes were those of {heard}.")
