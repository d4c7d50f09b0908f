// When the time for a choice runs out.
import test_tabs { css, wait }
import ./helpers { clear_room, devices, headline, lit_card, new_game, play, step_count }

with test_tabs

test "a machine that's left alone stalls, and a late press does nothing" {
  tab = new_game()
  play(tab, "a")
  wait(14s)
  expect headline(tab) == ""
  wait(2s)
  expect headline(tab) == "The machine stalled"
  expect tab.is_visible("Step 2 ran out with nothing bolted on to take its puff.")
  tab.press("space")
  expect headline(tab) == "The machine stalled" and devices(tab) == 2
  clear_room(tab, "Start over")
  expect step_count(tab) == "Step 1 of 40"
}

test "steering, pointing and pausing don't put off a stall" {
  tab = new_game()
  play(tab, "a")
  for _ in 0..7 {
    tab.press("right")
    tab.hover(css(lit_card))
    tab.click("Pause")
    tab.click("Carry on")
    expect headline(tab) == ""
    wait(2500ms)
  }

  expect headline(tab) == "The machine stalled"
}

test "time doesn't run out while the tab is hidden" {
  tab = new_game()
  play(tab, "a")
  tab.hide()
  wait(5m)
  tab.show()
  wait(1s)
  expect headline(tab) == ""
}
