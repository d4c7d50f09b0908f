// Watching a machine's replay.
import test_tabs { BrowserTab, css, wait }
import ./helpers { headline, new_game, play, step_count }

with test_tabs

// The game has an alarm clock, a cat, some bellows and a trumpet, and has stalled.
fn short_game() -> BrowserTab {
  tab = new_game()
  play(tab, "eaa")
  wait(20s)
  tab
}

fn view_box(tab: BrowserTab) -> Text? { tab.attribute(css(".stage"), "viewBox") }

test "the replay fires the devices in the order that they were bolted on, and counts them" {
  tab = short_game()
  tab.click("Watch the replay")
  expect step_count(tab) == "Step 0 of 40" and tab.count(css(".machine .fired")) == 0
  wait(1500ms)
  for i, device in ["alarm_clock", "cat", "bellows", "trumpet"] {
    expect tab.attribute(css(".machine .running"), "data-device") == device
    expect step_count(tab) == "Step {i + 1} of 40"
    expect tab.count(css(".machine .fired")) == i + 1 and tab.count(css(".story li")) == i + 1
    expect tab.texts(css(".step-number")).last() == "{i + 1}"
    wait(1s)
  }

  expect tab.texts(css(".subtitle")) == ["4 The puff sounds reveille on a trumpet."]
  expect tab.texts(css(".exchange .action")) == ["puff", "ring"]
  wait(4s)
  expect headline(tab) == "The machine stalled"
  expect tab.texts(css(".story li")) == [
    "The alarm rings, and is ignored.",
    "The noise wakes the cat, who takes it out on a marble.",
    "A marble drops on the bellows, which wheeze.",
    "The puff sounds reveille on a trumpet.",
  ]
}

test "a replay can be skipped, takes no presses, and leaves the game as it was" {
  tab = short_game()
  tab.click("Watch the replay")
  wait(2s)
  expect view_box(tab) != "-10 -10 1420 820"
  for key in ["space", "backspace", "h", "p"] { tab.press(key) }
  tab.click("Skip")
  expect step_count(tab) == "Step 4 of 40" and view_box(tab) == "-10 -10 1420 820"
  tab.click("Back up and carry on")
  expect step_count(tab) == "Step 4 of 40"
}

test "the camera stays still for someone who has asked for less motion" {
  tab = short_game()
  tab.set_reduced_motion(true)
  tab.click("Watch the replay")
  wait(2s)
  expect view_box(tab) == "-10 -10 1420 820"
}
