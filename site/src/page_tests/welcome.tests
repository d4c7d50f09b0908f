// The title screen.
import test_tabs { css, open_tab, wait }
import ./helpers { clear_room, devices, headline, new_game, play, step_count }

with test_tabs

test "the title screen runs a finished machine, over and over" {
  set_time_limit(120s)
  tab = open_tab("/")
  tab.set_frame_rate(10)
  expect devices(tab) == 40
  wait(3500ms)
  expect step_count(tab) == "Step 3 of 40"
  wait(40s)
  expect step_count(tab) == "Step 40 of 40" and tab.count(css(".sleeper.awake")) == 1
  wait(4s)
  expect step_count(tab) == "Step 2 of 40" and tab.is_visible("Set off the alarm")
}

test "a game is played in the room and at the pace that were chosen" {
  tab = open_tab("/")
  tab.set_frame_rate(10)
  tab.click("Houseboat")
  expect tab.count(css(".stage.room-houseboat .part")) == 40
  tab.click("Lazy Sunday")
  tab.click("Set off the alarm")
  expect tab.count(css(".stage.room-houseboat .machine .part")) == 1
  expect tab.texts(css(".free-squares")) == ["90 squares free"]
  play(tab, "a")
  wait(40s)
  expect headline(tab) == "" and tab.is_visible("No hurry. This one runs until you choose.")
}

test "a paused game can be left, and the next one starts afresh" {
  tab = new_game()
  play(tab, "a")
  tab.press("h")
  tab.click("Pause")
  clear_room(tab, "Change room")
  expect tab.is_checked("Cottage") and tab.count(css(".hen-tracks")) == 0
  tab.click("Late for work")
  tab.click("Set off the alarm")
  expect step_count(tab) == "Step 1 of 40" and tab.count(css(".hen-tracks")) == 0
  play(tab, "a")
  wait(7s)
  expect headline(tab) == "The machine stalled"
  clear_room(tab, "Change room or pace")
  expect tab.is_visible("Room to wander")
}

test "Space ends a pause, and bolts nothing on" {
  tab = new_game()
  tab.press("p")
  expect tab.is_visible("Paused")
  tab.press("space")
  expect not tab.is_visible("Paused") and devices(tab) == 1
}

test "a game goes on with sound and without, and muting is remembered" {
  tab = open_tab("/")
  tab.set_frame_rate(10)
  tab.click("Set off the alarm")
  expect tab.attribute("Mute", "aria-pressed") == "false"
  play(tab, "aa")
  tab.click("Mute")
  play(tab, "a")
  expect step_count(tab) == "Step 4 of 40"
  tab.reload()
  expect tab.attribute("Mute", "aria-pressed") == "true"
}
