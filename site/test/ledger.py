#!/usr/bin/env python3
"""Finds where the words stand in the record's table, which a page test can't measure."""
from chromium import Tab, run_in_browser

# Each cell's words, and the side that they stand against. Its padding is at most 12 pixels.
CELLS = """
[...document.querySelectorAll(".kinds :is(th, td)")].map((cell) => {
  const range = new Range();
  range.selectNodeContents(cell);
  const [box, words] = [cell.getBoundingClientRect(), range.getBoundingClientRect()];
  const [left, right] = [words.left - box.left, box.right - words.right];
  return [cell.textContent, left < 13 && left < right ? "left" : right < 13 ? "right" : "neither"];
})
"""


def play():
    tab = Tab(1)
    tab.watch_beads()
    tab.draw_bell()
    tab.click("Lift the curtain")
    tab.click("Your record")
    tab.wait_for("document.querySelector('.kinds td')")
    cells = tab.run(CELLS)
    assert cells == [
        ["Kind of board", "left"], ["Boards", "right"], ["Average", "right"],
        ["The Slide", "left"], ["1", "right"], ["28", "right"],
    ], cells


run_in_browser(play)
