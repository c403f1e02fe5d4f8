#!/usr/bin/env python3
"""Plays the built site with forced colors, light and dark, which a page test can't turn on. What's
legible is judged from the pixels of a screenshot, by WCAG's ratios of contrast.
"""
import sys, time
from chromium import Tab, call, run_in_browser

INSPECTOR = """
const luminance = (color) => [0.2126, 0.7152, 0.0722].reduce((sum, weight, i) => {
  const level = (color >> 8 * i & 255) / 255;
  return sum + weight * (level <= 0.04045 ? level / 12.92 : ((level + 0.055) / 1.055) ** 2.4);
}, 0.05);
const contrast = (a, b) => Math.max(luminance(a) / luminance(b), luminance(b) / luminance(a));

window.faultsIn = async (screenshot) => {
  const bytes = Uint8Array.from(atob(screenshot), (letter) => letter.charCodeAt(0));
  const picture = await createImageBitmap(new Blob([bytes]));
  const pen = new OffscreenCanvas(picture.width, picture.height).getContext("2d");
  pen.drawImage(picture, 0, 0);
  const pixelsIn = ({ x, y, width, height }) =>
    new Uint32Array(pen.getImageData(x, y, width, height).data.buffer);
  const colorsIn = (box) => {
    const counts = new Map();
    for (const pixel of pixelsIn(box)) counts.set(pixel, (counts.get(pixel) ?? 0) + 1);
    return [...counts.keys()].sort((a, b) => counts.get(b) - counts.get(a));
  };

  const front = [...document.querySelectorAll("body, dialog[open]")].at(-1);
  const shown = (selector) => [...front.querySelectorAll(selector)].filter((element) =>
    element.checkVisibility({ visibilityProperty: true }) && !element.closest(".sr-only"));
  const faults = [];
  const check = (name, ratio, least) =>
    ratio >= least || faults.push(`${name}: ${ratio.toFixed(1)} to 1`);

  // Words stand on the commonest color in their box.
  for (const node of shown("*").flatMap((element) => [...element.childNodes])) {
    if (node.nodeType != Node.TEXT_NODE || !/\\w/.test(node.data)) continue;
    const range = new Range();
    range.selectNode(node);
    const [ground, ...inks] = colorsIn(range.getBoundingClientRect());
    check(`"${node.data}"`, Math.max(1, ...inks.map((ink) => contrast(ink, ground))), 4.5);
  }

  // A bar has to stand out over at least this share of its box.
  const bars = { ".chart i": 0.8, ".pips .slipped": 0.6, progress: 0.5, ".heap": 0.1 };
  for (const [selector, share] of Object.entries(bars)) {
    for (const bar of shown(selector)) {
      const [ground] = colorsIn(bar.closest("svg, .panel, dialog").getBoundingClientRect());
      const ratios = [...pixelsIn(bar.getBoundingClientRect())].map((ink) => contrast(ink, ground));
      check(selector, ratios.sort((a, b) => b - a)[Math.floor(share * ratios.length)], 3);
    }
  }

  // What's picked, and nothing else, has enough of the theme's highlight to frame it twice over.
  const [highlight] = colorsIn(swatch.getBoundingClientRect());
  for (const choice of shown("[aria-pressed], [aria-current]")) {
    const box = choice.getBoundingClientRect();
    const lit = pixelsIn(box).filter((ink) => contrast(ink, highlight) < 1.02).length;
    const looksPicked = lit > 4 * (box.width + box.height);
    if (looksPicked != choice.matches("[aria-pressed=true], [aria-current=true]")) {
      faults.push(`"${choice.textContent}" ${looksPicked ? "looks" : "doesn't look"} picked`);
    }
  }

  return faults;
};

const swatch = document.createElement("div");
swatch.style.cssText = "position: fixed; inset: 0 auto auto 0; padding: 4px; background: Highlight";
addEventListener("load", () => document.documentElement.append(swatch));

// The game stands still while this is true.
window.isHeld = () => false;
const request = requestAnimationFrame;
window.requestAnimationFrame = (frame) => request((time) =>
  isHeld() ? setTimeout(requestAnimationFrame, 100, frame) : frame(time));
"""

faults = []


def play(scheme):
    def inspect(screen, condition):
        tab.wait_for(condition)
        time.sleep(0.5)
        tab.wait_for("document.getAnimations().every((fade) => fade.playState != 'running')")
        screenshot = call("Page.captureScreenshot", tab.session)["data"]
        found = tab.run(f"faultsIn({screenshot!r})")
        faults.extend(f"{scheme}, {screen}: {fault}" for fault in found)

    # A mouse stays over what it has just picked.
    def hover(selector):
        tab.wait_for(f"document.querySelector({selector!r})")
        box = tab.run(f"document.querySelector({selector!r}).getBoundingClientRect().toJSON()")
        x, y = box["x"] + box["width"] / 2, box["y"] + box["height"] / 2
        call("Input.dispatchMouseEvent", tab.session, type="mouseMoved", x=x, y=y)

    tab = Tab(2, INSPECTOR)
    tab.emulate({"forced-colors": "active", "prefers-color-scheme": scheme})
    call("Emulation.setDeviceMetricsOverride", tab.session,
         width=1100, height=900, deviceScaleFactor=1, mobile=False)

    tab.click("Quick")
    hover(".pace button:last-child")
    inspect("the start", "button('Drop the beads')")
    tab.run("isHeld = () => document.querySelector('progress')?.value >= 70")
    tab.click("Drop the beads")
    inspect("the fall", "isHeld()")
    tab.run("isHeld = () => button('Skip ahead')")
    inspect("the blank curtain", "document.querySelector('canvas.drawing')")

    tab.draw_bell()
    tab.click("Lift the curtain")
    inspect("the hops", "isHeld()")
    tab.click("Skip ahead")
    tab.wait_for("button('Board 1, 236 hops')")
    hover(".finding")
    for finding in [0, 1, 2]:
        tab.run(f"document.querySelectorAll('.finding')[{finding}].click()")
        inspect(f"finding {finding + 1}", "button('Next board')")

    hover("h1")
    tab.click("Your record")
    inspect("the record", "document.querySelectorAll('.chart i').length == 1")
    tooltip = "document.querySelector('[role=tooltip]')?.checkVisibility()"
    hover(".chart i")
    inspect("a bar under the mouse", tooltip)
    hover("h1")
    tab.wait_for(f"!{tooltip}")
    tab.click("Clear the record")
    inspect("the question", "button('Keep it')")

    tab.save_bells(2)
    tab.run("location.search = '?show=2&beat=900'")
    inspect("the end of a show", "button('Five new boards') && document.querySelector('.slipped')")
    hover("nav button:nth-child(2)")
    for board in ["Board 2, 324 hops", "Board 5, 409 hops"]:
        tab.click(board)
        inspect(board, "button('See your total')")
    tab.click("How it works")
    inspect("the help", "button('Back to the game')")
    call("Page.close", tab.session)


run_in_browser(lambda: [play(scheme) for scheme in ["light", "dark"]])
if faults:
    sys.exit("\n".join(faults))
