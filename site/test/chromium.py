"""Serves the built site, and plays it in Chromium, for the scripts beside this file."""
import base64, functools, http.server, json, os, shutil, subprocess, sys, tempfile, threading, time

BELL = [0, 0, 0, 4, 8, 12, 16, 20, 16, 12, 8, 4, 0, 0, 0, 0, 0]

# Each frame counts as a quarter of a second. They come at once while beads are falling or hopping.
HELPERS = """
let now = 0;
const delay = () => document.querySelector(".tally") || button("Skip ahead") ? 0 : 250;
window.requestAnimationFrame = (frame) => setTimeout(() => frame(now += 250), delay());
addEventListener("pageshow", (event) => window.isRestored = event.persisted);
window.button = (label) => [...document.querySelectorAll("button:enabled")]
  .find((button) => (button.ariaLabel ?? button.textContent) == label);
"""


def call(method, session={}, **params):
    browser.stdin.write(json.dumps({"id": 1, "method": method, "params": params, **session}) + "\0")
    browser.stdin.flush()
    for reply in messages:
        if "id" in reply:
            return reply.get("result", {})
    sys.exit("Chromium has gone.")


# A recording takes megabytes, so the pipe is read in large pieces.
def read_messages():
    rest = b""
    while piece := os.read(browser.stdout.fileno(), 1 << 20):
        *whole, rest = (rest + piece).split(b"\0")
        yield from map(json.loads, whole)


class Tab:
    def __init__(self, show, script=""):
        target = call("Target.createTarget", url="about:blank", newWindow=True)
        self.session = call("Target.attachToTarget", flatten=True, **target)
        call("Page.enable", self.session)
        call("Page.addScriptToEvaluateOnNewDocument", self.session, source=HELPERS + script)
        self.visit(show)

    def visit(self, show):
        call("Page.navigate", self.session, url=f"http://127.0.0.1:{server.server_port}/?show={show}")
        self.wait_for(f"location.search == '?show={show}' && button('Drop the beads')")

    def run(self, code):
        reply = call("Runtime.evaluate", self.session,
                     expression=code, returnByValue=True, awaitPromise=True)
        return reply.get("result", {}).get("value")

    def wait_for(self, condition):
        deadline = time.monotonic() + 120
        while not self.run(f"Boolean({condition})"):
            if time.monotonic() > deadline:
                sys.exit(f"Waited for {condition}, and saw: {self.run('document.body.innerText')}")
            time.sleep(0.1)

    def click(self, label):
        self.wait_for(f"button({label!r})")
        self.run(f"button({label!r}).click()")

    def press(self, *keys):
        for key in keys:
            event = f"new KeyboardEvent('keydown', {{ key: {key!r}, bubbles: true }})"
            self.run(f"document.querySelector('main').dispatchEvent({event})")

    def emulate(self, features):
        call("Emulation.setEmulatedMedia", self.session,
             features=[{"name": name, "value": value} for name, value in features.items()])

    def watch_beads(self):
        time.sleep(0.5)
        self.click("Drop the beads")
        self.wait_for("document.querySelector('canvas.drawing')")

    # Puts all the beads in the middle bin, or in the one that these keys move to.
    def draw(self, *keys):
        self.watch_beads()
        self.press(*keys, "ArrowUp")
        time.sleep(0.5)

    # Each step of the up key is four beads of the bell.
    def draw_bell(self):
        self.press(*["ArrowLeft"] * 5)
        for count in BELL[3:12]:
            self.press(*["ArrowUp"] * (count // 4), "ArrowRight")

    # The next page that this tab loads will find the bell on every board of the show.
    def save_bells(self, show):
        guesses = [base64.b64encode(bytes(BELL)).decode()] * 5
        progress = json.dumps({"show": show, "guesses": guesses})
        self.run(f"sessionStorage.setItem('progress', {progress!r})")


def run_in_browser(play):
    global browser, messages, server
    site = functools.partial(http.server.SimpleHTTPRequestHandler, directory=os.environ["SITE"])
    server = http.server.ThreadingHTTPServer(("127.0.0.1", 0), site)
    threading.Thread(target=server.serve_forever, daemon=True).start()
    chromium = os.getenv("CHROME") or os.getenv("CHROME_PATH") or shutil.which("chromium")
    if not chromium:
        sys.exit("Put chromium on PATH, or set CHROME_PATH.")
    flags = ["--no-sandbox"] if os.getenv("STET_NO_BROWSER_SANDBOX") else []
    with tempfile.TemporaryDirectory(ignore_cleanup_errors=True) as profile:
        # Chromium takes commands on descriptor 3, and replies on 4.
        browser = subprocess.Popen([
            "sh", "-c", 'exec "$0" "$@" 3<&0 4>&1 >/dev/null 2>&1', chromium, "--headless", *flags,
            "--disable-background-networking", "--remote-debugging-pipe", f"--user-data-dir={profile}",
        ], stdin=subprocess.PIPE, stdout=subprocess.PIPE, encoding="utf-8")
        messages = read_messages()
        try:
            return play()
        finally:
            browser.terminate()
            browser.wait()
