#!/usr/bin/env python3
"""Clicks a card with each of the mouse's buttons, since a page test has no middle one."""
import sys

sys.dont_write_bytecode = True
from support.chromium import open_site

ONION = ".offer[aria-label^='Onion, sends a drip right']"

with open_site() as tab:
    tab.click("Lazy Sunday", "Set off the alarm")
    [card] = tab.boxes(ONION)
    middle = {"x": card["x"] + card["width"] / 2, "y": card["y"] + card["height"] / 2}
    for button, devices in [("right", 1), ("middle", 1), ("left", 2)]:
        for event in ["mouseMoved", "mousePressed", "mouseReleased"]:
            tab.send("Input.dispatchMouseEvent", type=event, button=button, clickCount=1, **middle)
        tab.play_for(0)
        count = len(tab.boxes(".machine .part"))
        assert count == devices, f"the {button} button left {count} devices, and not {devices}"

    assert tab.boxes(".machine .part[data-device=onion]")
