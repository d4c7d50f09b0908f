// What the title screen shows, and the game that it starts.
import test_tabs { css, open_tab, wait }
import ./helpers { devices, headline, play, step_count }

with test_tabs

test "the title screen runs a finished machine, over and over" {
  set_time_limit(120s)
  tab = open_tab("/")
  tab.set_frame_rate(10)
  expect devices(tab) == 40
  wait(3500ms)
  expect step_count(tab) == "Step 3 of 40"
  wait(40s)
  expect step_count(tab) == "Step 40 of 40" and tab.count(css(".sleeper.awake")) == 1
  wait(4s)
  expect step_count(tab) == "Step 2 of 40" and tab.is_visible("Set off the alarm")
}

test "a game is played in the room and at the pace that were chosen" {
  tab = open_tab("/")
  tab.set_frame_rate(10)
  tab.click("Houseboat")
  expect tab.count(css(".stage.room-houseboat .part")) == 40
  tab.click("Lazy Sunday")
  tab.click("Set off the alarm")
  expect tab.count(css(".stage.room-houseboat .machine .part")) == 1
  expect tab.texts(css(".free-squares")) == ["90 squares free"]
  play(tab, "a")
  wait(40s)
  expect headline(tab) == "" and tab.is_visible("No hurry. This one runs until you choose.")
}
