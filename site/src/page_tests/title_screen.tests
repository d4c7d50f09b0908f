// What the title screen shows, and the game that it starts.
import test_tabs { css, open_blank_tab, open_tab, wait }
import ./helpers { devices, headline, play, step_count }

with test_tabs

test "the title screen runs a finished machine, over and over" {
  set_time_limit(120s)
  tab = open_tab("/")
  tab.set_frame_rate(10)
  expect devices(tab) == 40
  wait(3500ms)
  expect step_count(tab) == "Step 3 of 40"
  wait(40s)
  expect step_count(tab) == "Step 40 of 40" and tab.count(css(".sleeper.awake")) == 1
  wait(4s)
  expect step_count(tab) == "Step 2 of 40" and tab.is_visible("Set off the alarm")
}

test "a game is played in the room and at the pace that were chosen" {
  tab = open_tab("/")
  tab.set_frame_rate(10)
  tab.click("Houseboat")
  expect tab.count(css(".stage.room-houseboat")) == 1 and devices(tab) == 40
  tab.click("Lazy Sunday")
  tab.click("Set off the alarm")
  expect tab.count(css(".stage.room-houseboat")) == 1 and devices(tab) == 1
  expect tab.texts(css(".free-squares")) == ["90 squares free"]
  play(tab, "a")
  wait(40s)
  expect headline(tab) == "" and tab.is_visible("No hurry. This one runs until you choose.")
}

test "with reduced motion the title screen stands still, and a link plays with no camera" {
  set_time_limit(120s)
  tab = open_blank_tab()
  tab.set_reduced_motion(true)
  tab.visit("/")
  tab.set_frame_rate(10)
  wait(10s)
  expect tab.count(css(".room-cottage")) == 1 and devices(tab) == 40
  expect step_count(tab) == "Step 0 of 40"

  tab.visit("/?machine=houseboat-ea")
  wait(2500ms)
  expect step_count(tab) == "Step 2 of 40"
  expect tab.attribute(css(".stage"), "viewBox") == "-10 -10 1420 820"
}
