#!/usr/bin/env python3
"""Looks at the page in forced colors, as in Windows' contrast themes."""
import itertools
import sys

sys.dont_write_bytecode = True
from support.chromium import open_site

THEMES = ["light", "dark"]

# A thing shows if at least this many pixels differ without it, by a contrast of 3 to 1.
FEWEST_PIXELS = 8

COUNT_CHANGES = """async (first, second, boxes) => {
  const with_edges = boxes.map(box => ({...box, width: box.width + 1, height: box.height + 1}));
  const [a, b] = await Promise.all([first, second].map(png => read_pixels(png, with_edges)));
  const light = (data, at) =>
    [0.2126, 0.7152, 0.0722].reduce((sum, share, i) => sum + share * (data[at + i] / 255) ** 2.2, 0.05);
  return a.map((x, i) => {
    let count = 0;
    for (let at = 0; at < x.length; at += 4) count += Math.abs(Math.log(light(x, at) / light(b[i], at))) >= Math.log(3);
    return count;
  });
}"""

# Each of these changes an element, and returns a function that puts it back.
HIDE = 'it => { it.style.visibility = "hidden"; return () => it.style.visibility = "" }'
UNCHECK = 'it => { const radio = it.querySelector("input"); radio.checked = false; return () => radio.checked = true }'
PUT_OUT = 'it => { it.ariaCurrent = "false"; return () => it.ariaCurrent = "true" }'
UNCLASS = """it => {
  const was = it.className;
  it.className = it.matches("i") ? "" : was.replace(/wanted|next/, "");
  return () => it.className = was;
}"""

# Every element that has words of its own, or is only a patch of color. Those in drawings keep their paint.
THINGS = """() => [...document.querySelectorAll("main :not(svg, svg *)")].filter(it =>
  it.checkVisibility() && it.offsetWidth > 1
    && (!it.firstChild || [...it.childNodes].some(child => child.nodeType == 3 && child.data.trim())))"""

# How each member of a row or a list is painted. Telling the actions apart is left to their pictures.
PAINTS = """() => [...document.querySelectorAll("main :is(label, li, i, .rack, .offer)")].map(it => {
  it.style.setProperty("--action", "red");
  it.getAnimations().forEach(it => it.finish());
  const style = getComputedStyle(it);
  const paint = ["background", "border", "outline", "boxShadow", "opacity"].map(name => style[name]).join();
  const icon = it.querySelector(":scope > .glyph")?.innerHTML;
  it.style.removeProperty("--action");
  return {kind: it.classList[0]?.replace(/^action-.*/, "") || it.localName, paint: paint + icon};
})"""

faults = []


def shown(tab, selector, change):
    """For each match, whether the change can be seen."""
    boxes = tab.boxes(selector)
    before = tab.picture()
    tab.call(f"css => {{ window.undo = [...document.querySelectorAll(css)].map({change}) }}", selector)
    after = tab.picture()
    tab.call("() => undo.forEach(it => it())")
    return [count >= FEWEST_PIXELS for count in tab.call(COUNT_CHANGES, before, after, boxes)]


def expect_shown(tab, what, count, selector, change):
    for theme in THEMES:
        tab.set_colors("active", theme)
        if (seen := shown(tab, selector, change)) != [True] * count:
            faults.append(f"{theme}: {what}: {sum(seen)} of {len(seen)} can be seen, and not {count}")


def things_shown(tab):
    return shown(tab, "[data-thing]", HIDE)


def expect_nothing_lost(tab, screen):
    """Whatever can be seen in the page's own colors still can, and whatever is told apart by them still is."""
    names = tab.call(f"""() => {{
      document.querySelectorAll("[data-thing]").forEach(it => delete it.dataset.thing);
      return ({THINGS})().map(it => it.dataset.thing = it.textContent.trim() || `<${{it.localName}}>`);
    }}""")
    tab.set_colors("none", "light")
    usual_things, usual_paints = things_shown(tab), tab.call(PAINTS)
    assert sum(usual_things) >= 3
    for theme in THEMES:
        tab.set_colors("active", theme)
        lost = {f"{name} can't be seen" for name, was, now in zip(names, usual_things, things_shown(tab)) if was and not now}
        for (a, forced_a), (b, forced_b) in itertools.combinations(zip(usual_paints, tab.call(PAINTS)), 2):
            if a["kind"] == b["kind"] and a["paint"] != b["paint"] and forced_a["paint"] == forced_b["paint"]:
                lost.add(f"one {a['kind']} looks like another")
        faults.extend(f"{theme}: {screen}: {fault}" for fault in sorted(lost))


with open_site() as tab:
    tab.click("Cottage", "Weekday")
    expect_shown(tab, "the chosen room and pace", 2, ".choice:has(:checked)", UNCHECK)

    tab.click("Set off the alarm", "Next offer", "Bolt it on")
    tab.play_for(1000)
    expect_shown(tab, "the marks", 9, ".mark", HIDE)
    expect_shown(tab, "the lit mark's difference", 1, ".mark[aria-current=true]", PUT_OUT)
    expect_shown(tab, "the lit card's name and stock", 2, ".offer[aria-current=true] :is(strong, small)", HIDE)
    expect_shown(tab, "the beads", 40, ".beads i", HIDE)
    expect_shown(tab, "the fired beads' difference", 2, ".beads [class*=action]", UNCLASS)
    expect_shown(tab, "the picked racks' difference", 2, ".rack:is(.wanted, .next)", UNCLASS)

    tab.click("Pause")
    expect_shown(tab, "Weekday on the pause card", 1, ".choice:has([aria-label=Weekday]:checked)", UNCHECK)

with open_site() as tab:
    tab.click("Hotel")
    expect_nothing_lost(tab, "the title screen")
    tab.click("Set off the alarm")
    expect_nothing_lost(tab, "the hotel")

with open_site() as tab:
    tab.click("Late for work", "Set off the alarm")
    for _ in range(6):
        tab.click("Bolt it on")
        tab.play_for(900)
    expect_nothing_lost(tab, "flagged offers and empty bins")
    tab.click("Ask the hen")
    expect_nothing_lost(tab, "the hen's question")
    tab.click("Back up to step 6")
    expect_nothing_lost(tab, "the hen's pick")
    tab.click("Pause")
    expect_nothing_lost(tab, "the pause card")
    tab.click("Carry on")
    tab.play_for(10000)
    expect_nothing_lost(tab, "the result")
    tab.click("Watch the replay")
    tab.play_for(4000)
    expect_nothing_lost(tab, "the replay")
    tab.click("Skip", "Back up and carry on")
    expect_nothing_lost(tab, "the hen's notice")

sys.exit("\n".join(faults) or None)
