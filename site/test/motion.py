#!/usr/bin/env python3
"""Compares whole pictures of the built site's canvas, with reduced motion and without it. A page
test can only read a pixel at a time.
"""
from chromium import Tab, run_in_browser

# The second passes on the frames' clock, so it doesn't depend on how fast this machine is.
CAMERA = """
const pictureAt = (time) => new Promise((taken) => {
  const poll = () =>
    now >= time ? taken(document.querySelector("canvas").toDataURL()) : setTimeout(poll, 20);
  poll();
});
window.isStill = async () => await pictureAt(now + 500) == await pictureAt(now + 1000);
"""


def still_moments(motion):
    tab = Tab(1, CAMERA)
    tab.emulate({"prefers-reduced-motion": motion})
    is_still = {"ready": tab.run("isStill()")}
    tab.watch_beads()
    is_still["blank"] = tab.run("isStill()")
    tab.draw_bell()
    tab.click("Lift the curtain")
    tab.wait_for("button('Next board')")
    is_still["verdict"] = tab.run("isStill()")
    return is_still


def play():
    calm, lively = still_moments("reduce"), still_moments("no-preference")
    assert calm == {"ready": True, "blank": True, "verdict": True}, calm
    assert lively == {"ready": False, "blank": False, "verdict": False}, lively


run_in_browser(play)
