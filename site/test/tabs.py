#!/usr/bin/env python3
"""Keeps a record in the built site, in ways that a page test can't: from tabs that lift at the very
same moment, from a page that Back really restores, and in a browser that refuses to be read.
"""
import os, pathlib, time
from chromium import Tab, run_in_browser

REFUSAL = """Object.defineProperty(window, "indexedDB", { get() { throw new Error("No."); } });"""


def scores(tab, count):
    tab.click("Your record")
    bars = "[...document.querySelectorAll('.chart li')]"
    tab.wait_for(f"document.querySelector('.ledger p') && {bars}.length == {count}")
    scores = tab.run(f"{bars}.map((bar) => bar.textContent)")
    tab.click("Back to the game")
    return scores


def play():
    tabs = [Tab(1), Tab(2), Tab(1)]
    for tab, keys in zip(tabs, [[], [], ["ArrowLeft"]]):
        tab.draw(*keys)
    moment = 1000 * (time.time() + 1)
    for tab in tabs:
        tab.run(f"setTimeout(() => button('Lift the curtain').click(), {moment} - Date.now())")
    for tab in tabs:
        tab.wait_for("button('Next board')")
    seen = [scores(tab, 2) for tab in tabs]
    assert seen[0] == seen[1] == seen[2], seen

    refused = Tab(4, REFUSAL)
    refused.draw()
    refused.click("Lift the curtain")
    refused.wait_for("button('Next board') && document.body.innerText.includes('be saved')")
    assert scores(refused, 0) == []

    tab = tabs[0]
    tab.visit(3)
    tab.draw()
    tab.click("Lift the curtain")
    three = scores(tab, 3)
    tab.run("history.back()")
    tab.wait_for("location.search == '?show=1' && 'isRestored' in window")
    if not tab.run("isRestored"):
        return pathlib.Path(os.environ["SKIP_FILE"]).write_text("This Chromium's Back reloads.")
    tab.click("Next board")
    tab.draw()
    tab.click("Lift the curtain")
    assert three[:2] == seen[0] and scores(tab, 4)[:3] == three == scores(tabs[1], 4)[:3]


run_in_browser(play)
