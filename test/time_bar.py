#!/usr/bin/env python3
"""Looks at the time bar in pictures of the page, since a page test can't see how a meter is painted."""
import re
import struct
import subprocess
import zlib

# Seven offers on a weekday allow 15.4 seconds, so 30% is left after 10.78.
COLORS_BY_MS = {0: "green", 2000: "green", 10700: "green", 10850: "red", 13000: "red", 14200: "red"}
SIZES = [(320, 568), (844, 390), (1280, 800)]


def take_pictures():
    """Returns (picture's name, the color that's wanted, the meter's box) for each size and time."""
    steps = [
        'tab = open_tab("/")',
        "tab.set_frame_rate(20)",
        'tab.click("Mute")',
        'tab.click("Set off the alarm")',
        'tab.press("space")',
        'while tab.count(css("meter")) == 0 { wait(50ms) }',
        "var boxes = List<BoundingBox>()",
    ]
    pictures, now = [], 0
    for ms, color in COLORS_BY_MS.items():
        steps.append(f"wait({ms - now}ms)")
        now = ms
        for width, height in SIZES:
            name = f"time-bar-{ms}ms-{width}px"
            pictures.append((name, color))
            steps.append(f'tab.resize({width}, {height}); tab.screenshot("{name}")')
            steps.append('boxes.push(tab.bounding_box(css("meter")))')

    steps.append("boxes.map(box => (box.x.ceil(), box.y.ceil(), (box.y + box.height).floor()))")
    printed = subprocess.run(
        ["stet", "eval", "site/src/app.stet"], input="; ".join(steps), capture_output=True, text=True
    )
    answer = printed.stdout.partition("=> [")[2].partition("\n")[0]
    boxes = [[int(float(n)) for n in box.split(",")] for box in re.findall(r"\((.*?)\)", answer)]
    assert len(boxes) == len(pictures), printed.stdout + printed.stderr
    return [(name, color, box) for (name, color), box in zip(pictures, boxes)]


def column(path, x):
    """The red, green and blue of each pixel in one column of a PNG, from the top."""
    with open(path, "rb") as file:
        png = file.read()
    width, height, depth, kind = struct.unpack(">IIBB", png[16:26])
    assert depth == 8
    step = {2: 3, 6: 4}[kind]
    packed, at = b"", 8
    while at < len(png):
        size, tag = struct.unpack(">I4s", png[at : at + 8])
        if tag == b"IDAT":
            packed += png[at + 8 : at + 8 + size]
        at += size + 12

    data, stride = zlib.decompress(packed), 1 + width * step
    pixels, above = [], [0] * (x + 2) * step
    for start in range(0, height * stride, stride):
        row = [0] * step
        for i, byte in enumerate(data[start + 1 : start + 1 + (x + 1) * step]):
            left, up, corner = row[i], above[i + step], above[i]
            paeth = min(left, up, corner, key=lambda near: abs(left + up - corner - near))
            row.append((byte + [0, left, up, (left + up) // 2, paeth][data[start]]) % 256)
        pixels.append(tuple(row[-step:][:3]))
        above = row
    return pixels


def color_name(red, green, blue):
    if green > 1.5 * max(red, blue):
        return "green"
    return "red" if red > 2 * max(green, blue) else f"rgb({red} {green} {blue})"


for name, wanted, (left, top, bottom) in take_pictures():
    # This is past the bar's rounded end.
    seen = [color_name(*pixel) for pixel in column(f"tmp/screenshots/{name}.png", left + 10)[top:bottom]]
    assert len(seen) >= 10 and set(seen) == {wanted}, f"{name} should be {wanted} all the way down: {seen}"
