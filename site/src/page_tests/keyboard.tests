// What a player who has no mouse can find out.
import test_tabs { css, role, wait }
import ./helpers { new_game, play }

with test_tabs

test "Tab goes on from the workbench to the stockroom, and shows what a device is called" {
  tab = new_game()
  tab.press_in("Ask the hen", "tab")
  wait(1s)
  expect tab.texts(role(:tooltip)) == [
    "Bellows. A marble drops on the bellows, which wheeze. Makes a puff, and sends it ahead or up.",
  ]
}

test "on every screen, Tab comes to each thing that has a tooltip" {
  set_time_limit(120s)
  tab = new_game(pace: "Late for work")
  play(tab, "a")
  screen = each("building", "result", "replay", "title")
  if screen == "building" { tab.press("p") } else { wait(10s) }
  if screen == "replay" { tab.click("Watch the replay") }
  if screen == "title" { tab.reload() }
  expect tab.count(css(".screen-{screen}")) == 1

  var reached = Set<Text>()
  tips = tab.count(css("[data-tip]"))
  for _ in 0..tips + tab.count(css("button, input")) {
    tab.press("tab")
    if tab.count(css("[data-tip]:focus")) == 1 {
      reached.add(tab.attribute(css(":focus"), "data-tip") else panic("no tip"))
    }
  }

  expect reached.size == tips and (tips > 0 or screen != "building")

  // The browser's own tooltips are only ever shown to a mouse.
  expect tab.count(css("main [title], main title")) == 0
}
