#!/usr/bin/env python3
"""Challenges a friend from a browser that refuses to copy, which a page test's never does."""
import re, time
from chromium import Tab, call, run_in_browser


def shows_link(tab):
    words = tab.run("document.body.innerText")
    return re.search(r"Send your friend this link: http\S+/\?show=1&beat=899$", words, re.MULTILINE)


def play():
    call("Browser.setPermission", permission={"name": "clipboard-write"}, setting="denied")
    tab = Tab(1)
    tab.save_bells(1)
    tab.run("location.reload()")
    tab.click("Challenge a friend")
    tab.wait_for("document.body.innerText.includes('your friend')")
    assert shows_link(tab)
    time.sleep(10)
    assert shows_link(tab)


run_in_browser(play)
