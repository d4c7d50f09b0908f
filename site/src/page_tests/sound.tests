// Sound, and muting it.
import test_tabs { open_tab }
import ./helpers { play, step_count }

with test_tabs

test "a game goes on with sound and without, and muting is remembered" {
  tab = open_tab("/")
  tab.set_frame_rate(10)
  tab.click("Set off the alarm")
  expect tab.attribute("Mute", "aria-pressed") == "false"
  play(tab, "aa")
  tab.click("Mute")
  play(tab, "a")
  expect step_count(tab) == "Step 4 of 40"
  tab.reload()
  expect tab.attribute("Mute", "aria-pressed") == "true"
}
