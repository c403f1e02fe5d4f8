#!/usr/bin/env python3
"""Plays the built site with forced colors, light and dark, which a page test can't turn on. What's
legible is judged from the pixels of a screenshot, by WCAG's ratios of contrast.
"""
import sys, time
from chromium import Tab, call, run_in_browser

BELL = [0, 0, 0, 4, 8, 12, 16, 20, 16, 12, 8, 4, 0, 0, 0, 0, 0]

INSPECTOR = """
const luminance = (color) => [0.2126, 0.7152, 0.0722].reduce((sum, weight, i) => {
  const level = (color >> 8 * i & 255) / 255;
  return sum + weight * (level <= 0.04045 ? level / 12.92 : ((level + 0.055) / 1.055) ** 2.4);
}, 0.05);
const contrast = (a, b) => Math.max(luminance(a) / luminance(b), luminance(b) / luminance(a));

window.faultsIn = async (screenshot, words, bars) => {
  const bytes = Uint8Array.from(atob(screenshot), (letter) => letter.charCodeAt(0));
  const picture = await createImageBitmap(new Blob([bytes]));
  const pen = new OffscreenCanvas(picture.width, picture.height).getContext("2d");
  pen.drawImage(picture, 0, 0);
  const pixelsIn = ({ x, y, width, height }) => new Uint32Array(
    pen.getImageData(...[x, y, width, height].map((n) => n * devicePixelRatio)).data.buffer);
  const colorsIn = (box) => {
    const counts = new Map();
    for (const pixel of pixelsIn(box)) counts.set(pixel, (counts.get(pixel) ?? 0) + 1);
    return [...counts.keys()].sort((a, b) => counts.get(b) - counts.get(a));
  };

  const front = [...document.querySelectorAll("body, dialog[open]")].at(-1);
  const shown = (selector) => [...front.querySelectorAll(selector)].filter((element) =>
    element.checkVisibility({ visibilityProperty: true }) && !element.closest(".sr-only"));
  const faults = [];
  const check = (name, ratio, least) => ratio >= least || faults.push(`${name}: ${ratio.toFixed(1)} to 1`);

  // Words stand on the commonest color in their box.
  for (const node of shown(words).flatMap((element) => [...element.childNodes])) {
    if (node.nodeType != Node.TEXT_NODE || !/\\w/.test(node.data)) continue;
    const range = new Range();
    range.selectNode(node);
    const [ground, ...inks] = colorsIn(range.getBoundingClientRect());
    check(`"${node.data}"`, Math.max(1, ...inks.map((ink) => contrast(ink, ground))), 4.5);
  }

  // A bar's commonest color has to differ from that at the top of what holds it.
  for (const bar of shown(bars)) {
    const { x, y, width } = bar.parentElement.getBoundingClientRect();
    const [ground] = colorsIn({ x, y: y + 3, width, height: 1 });
    check(`The bar ${bar.outerHTML}`, contrast(colorsIn(bar.getBoundingClientRect())[0], ground), 3);
  }

  return faults;
};
"""

faults = []


def inspect(tab, where, words, bars):
    time.sleep(0.5)
    screenshot = call("Page.captureScreenshot", tab.session)["data"]
    found = tab.run(f"faultsIn({screenshot!r}, {words!r}, {bars!r})")
    faults.extend(f"{where}: {fault}" for fault in found)


def play(scheme):
    tab = Tab(2, INSPECTOR)
    features = {"forced-colors": "active", "prefers-color-scheme": scheme}
    call("Emulation.setEmulatedMedia", tab.session,
         features=[{"name": name, "value": value} for name, value in features.items()])
    call("Emulation.setDeviceMetricsOverride", tab.session,
         width=1100, height=800, deviceScaleFactor=2, mobile=False)

    # Each step of the up key is four beads of the bell.
    keys = ["ArrowLeft"] * 5
    for count in BELL[3:12]:
        keys += ["ArrowUp"] * (count // 4) + ["ArrowRight"]
    tab.draw(*keys[:-2])
    tab.click("Lift the curtain")
    tab.wait_for("button('Next board') && button('Board 1, 236 hops')")
    for finding in range(3):
        tab.run(f"document.querySelectorAll('.finding')[{finding}].click()")
        inspect(tab, f"{scheme}, finding {finding + 1}", ".finding *, .caption", ".chart i")

    tab.click("Your record")
    tab.wait_for("document.querySelectorAll('.chart i').length == 1")
    inspect(tab, f"{scheme}, the record", "*", ".chart i")
    call("Page.close", tab.session)


run_in_browser(lambda: [play(scheme) for scheme in ["light", "dark"]])
if faults:
    sys.exit("\n".join(faults))
