#!/usr/bin/env python3
"""Looks at the time bar in pictures of the page, since a page test can't see how a meter is painted."""
import math
import sys

sys.dont_write_bytecode = True
from support.chromium import open_site

# Seven offers on a weekday allow 15.4 seconds, so 30% is left after 10.78.
COLORS_BY_MS = {0: "green", 2000: "green", 10700: "green", 10850: "red", 13000: "red", 14200: "red"}
SIZES = [(320, 568), (844, 390), (1280, 800)]


def color_name(red, green, blue):
    if green > 1.5 * max(red, blue):
        return "green"
    return "red" if red > 2 * max(green, blue) else f"rgb({red} {green} {blue})"


def colors_down_the_bar(tab):
    [bar] = tab.boxes("meter")
    top, bottom = math.ceil(bar["top"]), math.floor(bar["bottom"])

    # This is past the bar's rounded end.
    column = {"x": math.ceil(bar["left"]) + 10, "y": top, "width": 1, "height": bottom - top}
    data = tab.call("async (png, box) => [...(await read_pixels(png, [box]))[0]]", tab.picture(), column)
    return [color_name(*data[at : at + 3]) for at in range(0, len(data), 4)]


with open_site() as tab:
    tab.click("Set off the alarm", "Bolt it on")
    while not tab.boxes("meter"):
        tab.play_for(50)

    now = 0
    for ms, wanted in COLORS_BY_MS.items():
        tab.play_for(ms - now)
        now = ms
        for width, height in SIZES:
            tab.resize(width, height)
            seen = colors_down_the_bar(tab)
            assert len(seen) >= 10 and set(seen) == {wanted}, (
                f"after {ms} ms at {width} by {height}, the bar should be {wanted} all the way down: {seen}"
            )
