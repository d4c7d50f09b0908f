// A machine isn't lost unless its builder means it to be.
import test_tabs { BrowserTab, css, wait }
import ./helpers { headline, new_game, play }

with test_tabs

// The title screen shows a machine too, but it isn't the player's.
fn devices_built(tab: BrowserTab) -> Int {
  tab.count(css("main:not(.screen-title) .machine .part"))
}

test "on a phone, a press that comes just too late for the big button keeps the machine" {
  tab = new_game(pace: "Late for work")
  tab.resize(360, 700)
  play(tab, "eaa")
  tab.point_at("Bolt it on", 100.0, 20.0)
  wait(8s)
  expect headline(tab) == "The machine stalled"
  tab.pointer_down()
  tab.pointer_up()
  expect devices_built(tab) == 4
}

test "no one click, on any button of any screen, costs more than the last device" {
  set_time_limit(120s)
  tab = new_game(pace: "Late for work")
  play(tab, "eaa")
  screen = each("running", "paused", "lost", "replaying")
  if screen == "paused" { tab.press("p") }
  if screen is "lost" | "replaying" { wait(8s) }
  if screen == "replaying" { tab.click("Watch the replay") }
  labels = tab.texts(css("button:not(:disabled, .offer, .steer, .icon)"))
  tab.click(each(labels))
  expect devices_built(tab) >= 3
}

test "a machine that's kept is as it was, and can still be carried on with" {
  tab = new_game(pace: "Late for work")
  play(tab, "eaa")
  is_lost = each(false, true)
  if is_lost { wait(8s) } else { tab.press("p") }
  tab.click(each("Start over", "Change room or pace"))
  expect tab.is_visible("All 4 of its steps will be lost.")
  wait(1m)
  tab.click("Keep it")
  tab.click(if is_lost { "Back up and carry on" } else { "Carry on" })
  play(tab, "b")
  expect devices_built(tab) == 5
}
