// What one press of a key does, wherever the focus is.
import test_tabs { BrowserTab, css, wait }
import ./helpers { new_game, play, step_count }

with test_tabs

fn tab_to(tab: BrowserTab, target: Str, key: Str = "tab") {
  for _ in 0..40 {
    tab.press(key)
    if tab.is_focused(target) { return }
  }

  panic("{key} never came to {target}")
}

fn is_muted(tab: BrowserTab) -> Bool { tab.attribute("Mute", "aria-pressed") == "true" }

test "Space unbolts after Tab has gone to Unbolt, and bolts again after an arrow" {
  tab = new_game()
  play(tab, "aa")
  tab.press_in("Bolt it on", "tab")
  expect tab.is_focused("Unbolt")
  tab.press("space")
  wait(1s)
  expect step_count(tab) == "Step 2 of 40"
  tab.press(each("right", "left"))
  expect tab.is_focused("Bolt it on")
  tab.press("space")
  wait(1s)
  expect step_count(tab) == "Step 3 of 40"
}

test "Space bolts after a click on Mute, and presses Mute once Tab has gone to it" {
  set_time_limit(120s)
  tab = new_game()
  tab.click("Mute")
  play(tab, "a")
  tab.click("Mute")
  tab.press("space")
  wait(1s)
  expect step_count(tab) == "Step 3 of 40" and is_muted(tab)

  tab.press("tab")
  tab_to(tab, "Mute", key: "shift+tab")
  tab.press("space")
  wait(1s)
  expect step_count(tab) == "Step 3 of 40" and not is_muted(tab)
}
