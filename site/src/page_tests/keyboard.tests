// What a press of a key does wherever the focus is, and what Tab reaches.
import test_tabs { BrowserTab, css, role, wait }
import ../rules/samples { hasty_letters }
import ./helpers { devices, is_muted, lit_offer, new_game, play, step_count }

with test_tabs

fn tab_to(tab: BrowserTab, target: Str, key: Str = "tab") {
  for _ in 0..40 {
    tab.press(key)
    if tab.is_focused(target) { return }
  }

  panic("{key} never came to {target}")
}

test "Space unbolts after Tab has gone to Unbolt, and bolts again after an arrow" {
  tab = new_game()
  play(tab, "aa")
  tab.press_in("Bolt it on", "tab")
  expect tab.is_focused("Unbolt")
  tab.press("space")
  wait(1s)
  expect step_count(tab) == "Step 2 of 40"
  tab.press(each("right", "left"))
  expect tab.is_focused("Bolt it on")
  tab.press("space")
  wait(1s)
  expect step_count(tab) == "Step 3 of 40"
}

test "Space bolts after a click on Mute, and presses Mute once Tab has gone to it" {
  set_time_limit(120s)
  tab = new_game()
  tab.click("Mute")
  play(tab, "a")
  tab.click("Mute")
  tab.press("space")
  wait(1s)
  expect step_count(tab) == "Step 3 of 40" and is_muted(tab)

  tab.press("tab")
  tab_to(tab, "Mute", key: "shift+tab")
  tab.press("space")
  wait(1s)
  expect step_count(tab) == "Step 3 of 40" and not is_muted(tab)
}

const buttons: List<Text> = [
  "Pause", "Mute", "Previous offer", "Next offer", "Bolt it on", "Unbolt", "Ask the hen",
]

// The reel is held, so that two of these games stay alike.
fn at_step_four() -> BrowserTab {
  tab = new_game(pace: "Lazy Sunday")
  play(tab, "aaa")
  tab.press("right")
  tab
}

// This outlasts a handover, and is over before the reel flicks.
fn hold(tab: BrowserTab, key: Str) {
  tab.key_down(key)
  for _ in 0..3 {
    wait(400ms)
    tab.key_repeat(key)
  }

  tab.key_up(key)
}

test "on any button that Tab has gone to, Space or Enter does just what one click does" {
  set_time_limit(120s)
  button = each(buttons)
  clicked = at_step_four()
  expect clicked.count(css("button:not(.offer)")) == buttons.size
  clicked.click(button)
  wait(1200ms)
  expected = (clicked.screen(), lit_offer(clicked))
  clicked.close()

  tab = at_step_four()
  tab_to(tab, "Ask the hen")
  if button != "Ask the hen" { tab_to(tab, button, key: "shift+tab") }
  hold(tab, each("space", "enter"))
  expect (tab.screen(), lit_offer(tab)) == expected
}

test "after a click or a tap on any button, Space bolts and does nothing else" {
  set_time_limit(120s)
  button = each(buttons)
  is_tapped = each(false, true)
  tab = at_step_four()
  tab.press("tab")
  if is_tapped { tab.tap(button) } else { tab.click(button) }
  if button == "Pause" { tab.press("p") }
  wait(1s)
  (count, was_muted) = (devices(tab), is_muted(tab))
  tab.press("space")
  wait(1s)
  expect devices(tab) == count + 1 and is_muted(tab) == was_muted and not tab.is_visible("Paused")
}

test "Space bolts when Tab has gone to something that isn't a button" {
  tab = at_step_four()
  tab_to(tab, css(".bin[data-device=bellows]"))
  tab.press("space")
  expect devices(tab) == 5
}

test "Tab counts if the page hears only its press, or only its release" {
  tab = at_step_four()
  tab.key_down("tab")
  if each(false, true) {
    tab.click("Next offer")
    tab.focus("Unbolt")
    tab.key_up("tab")
  }

  tab.press("space")
  expect devices(tab) == 3
}

test "Unbolt keeps the focus when there's nothing left to unbolt, so another Space doesn't bolt" {
  tab = new_game()
  play(tab, "a")
  tab_to(tab, "Unbolt")
  for _ in 0..2 {
    tab.press("space")
    wait(1s)
    expect devices(tab) == 1 and tab.is_focused("Unbolt")
  }
}

test "a pause doesn't change what Tab means" {
  set_time_limit(120s)
  tab = at_step_four()
  tab.click("Pause")
  tab_to(tab, "Mute", key: "shift+tab")
  tab.press("p")
  tab.press("space")
  expect devices(tab) == 4 and not is_muted(tab)
}

test "after the hen's question, Space asks again only if Tab went to her and nothing was clicked" {
  set_time_limit(120s)
  (is_asked_by_key, is_answered_by_key) = (each(false, true), each(false, true))
  tab = new_game(pace: "Lazy Sunday")
  play(tab, hasty_letters)
  if is_asked_by_key {
    tab_to(tab, "Ask the hen")
    tab.press("space")
  } else {
    tab.click("Ask the hen")
  }

  if is_answered_by_key {
    tab_to(tab, "Carry on regardless")
    tab.press("space")
  } else {
    tab.click("Carry on regardless")
  }

  tab.press("space")
  asks_again = is_asked_by_key and is_answered_by_key
  expect tab.is_visible("Carry on regardless") == asks_again
  expect devices(tab) == if asks_again { 8 } else { 9 }
}

test "a key that's held doesn't go on to press whatever gets the focus next" {
  set_time_limit(120s)
  key = each("space", "enter")
  tab = new_game(pace: "Lazy Sunday")
  play(tab, hasty_letters)
  tab_to(tab, "Ask the hen")
  hold(tab, key)
  expect tab.is_visible("Carry on regardless") and devices(tab) == 8

  tab.reload()
  hold(tab, key)
  expect step_count(tab) == "Step 1 of 40" and devices(tab) == 1
}

test "Tab goes on from the workbench to the stockroom, and shows what a device is called" {
  tab = new_game()
  tab.press_in("Ask the hen", "tab")
  wait(1s)
  expect tab.texts(role(:tooltip)) == [
    "Bellows. A marble drops on the bellows, which wheeze. Makes a puff, and sends it ahead or up.",
  ]
}

test "on every screen, Tab comes to each thing that has a tooltip" {
  set_time_limit(120s)
  tab = new_game(pace: "Late for work")
  play(tab, "a")
  screen = each("building", "result", "replay", "title")
  if screen == "building" { tab.press("p") } else { wait(10s) }
  if screen == "replay" { tab.click("Watch the replay") }
  if screen == "title" { tab.reload() }
  expect tab.count(css(".screen-{screen}")) == 1

  var reached = Set<Text>()
  tips = tab.count(css("[data-tip]"))
  for _ in 0..tips + tab.count(css("button, input")) {
    tab.press("tab")
    if tab.count(css("[data-tip]:focus")) == 1 {
      reached.add(tab.attribute(css(":focus"), "data-tip") else panic("no tip"))
    }
  }

  expect reached.size == tips and (tips > 0 or screen != "building")

  // The browser's own tooltips are only ever shown to a mouse.
  expect tab.count(css("main [title], main title")) == 0
}
