// Carrying on after a loss.
import test_tabs { css, wait }
import ../rules/samples { hasty_letters, narrow_letters, unlikely_letters }
import ./helpers {
  devices, expect_stall_after, expect_win, headline, lit_offer, new_game, offers, play, step_count,
  time_left, title_screen,
}

with test_tabs

test "a stalled machine carries on from where it stopped" {
  tab = new_game()
  play(tab, "a")
  wait(20s)
  tab.click("Back up and carry on")
  expect tab.is_visible("The hen has set it going again from step 2.")
  expect step_count(tab) == "Step 2 of 40" and headline(tab) == ""
}

test "an early crack can be mended, and the hen then leads all the way to breakfast" {
  set_time_limit(120s)
  tab = new_game()
  play(tab, hasty_letters + "a")
  wait(3s)
  tab.click("Back up and carry on")
  tab.click("Back up to step 6")
  expect tab.count(css(".egg.cracked")) == 0 and step_count(tab) == "Step 6 of 40"
  for _ in 6..40 {
    tab.press("h")
    play(tab, "a")
  }

  expect_win(tab, "with 35 helping hands")
}

// A winning machine in the bookshop. After its first 15 letters, the hen's step is 4.
const overlooked_letters = "hldbbdcaaacabbcbababedcacababaabbaaaaaa"

test "a stalled machine that the hen would cut short can be kept whole, and wins with one help" {
  set_time_limit(120s)
  tab = new_game(room: "Bookshop")
  play(tab, overlooked_letters[..15])
  wait(13s)
  tab.click("Back up and carry on")
  wait(1m)
  expect devices(tab) == 16
  expect tab.is_visible("Back up to step 4")

  tab.click("Carry on regardless")
  expect step_count(tab) == "Step 16 of 40" and offers(tab).size == 4
  expect tab.count(css(".hen-tracks, .advised")) == 0 and tab.is_focused("Bolt it on")
  play(tab, overlooked_letters[15..])
  expect_win(tab, "with 1 helping hand")
  tab.reload()
  expect tab.texts(css(".venues small"))[1] == "✓ Served with 1 helping hand"
}

test "carrying on regardless gives the full time, at a pace that was waiting to take over" {
  set_time_limit(120s)
  (pace, time) = each(("Weekday", 12100ms), ("Late for work", 4800ms))
  tab = new_game(room: "Bookshop")
  play(tab, overlooked_letters[..15])
  for target in ["Pause", pace, "Carry on"] { tab.click(target) }
  wait(13s)
  tab.click("Back up and carry on")
  wait(5s)
  tab.click("Carry on regardless")
  expect_stall_after(tab, time)
}

test "on a phone, a tap on the button only asks, and backing up then follows the hen" {
  set_time_limit(120s)
  tab = new_game(room: "Bookshop", touch_screen: (390, 664))
  play(tab, overlooked_letters[..15])
  wait(13s)
  tab.tap("Back up and carry on")
  expect devices(tab) == 16

  tab.tap("Back up to step 4")
  expect step_count(tab) == "Step 4 of 40" and tab.count(css(".hen-tracks")) == 5
  expect (lit_offer(tab) else "").ends_with("Hen's pick")
  expect tab.is_visible("The hen has set it going again from step 4.")
}

test "dismissing the hen after a dead end puts just the last device back in stock" {
  tab = title_screen(room: "Hotel", pace: "Late for work")
  tab.type("Room number", "9")
  tab.click("Set off the alarm")
  play(tab, "aaafhbbbab")
  stock = tab.texts(css(".bin b"))
  play(tab, "a")
  expect tab.texts(css(".bin b")) != stock
  wait(3s)
  expect headline(tab) == "A dead end" and step_count(tab) == "Step 12 of 40"

  tab.click("Back up and carry on")
  expect tab.is_visible("Back up to step 6")
  tab.press("escape")
  expect step_count(tab) == "Step 11 of 40" and time_left(tab) == "100"
  expect tab.texts(css(".bin b")) == stock
  expect tab.is_visible("The hen has set it going again from step 11.")
}

test "after each kind of loss, the hen asks just when her step is before the last with offers" {
  set_time_limit(120s)
  (letters, ending, her_step, last_step) = each(
    ("a", "The machine stalled", 2, 2),
    (unlikely_letters[..4], "The machine stalled", 4, 5),
    ("da", "A dead end", 2, 2),
    (hasty_letters + "a", "Cracked too soon", 6, 8),
    (narrow_letters + "baa", "Forty steps, and no egg", 38, 39),
  )
  tab = new_game()
  play(tab, letters)
  wait(20s)
  expect headline(tab) == ending
  tab.click("Back up and carry on")
  is_asking = her_step < last_step
  expect tab.is_visible("Back up to step {her_step}") == is_asking
  if is_asking { tab.click("Carry on regardless") }
  expect devices(tab) == last_step and time_left(tab) == "100"
  expect (tab.count(css(".hen-tracks")) == 0) == is_asking
}

test "the second half of a double click doesn't answer the hen" {
  set_time_limit(120s)
  tab = new_game(touch_screen: (568, 320))
  play(tab, hasty_letters + "a")
  wait(3s)
  button = tab.bounding_box("Back up and carry on")
  tab.double_click("Back up and carry on")
  expect tab.bounding_box(css("dialog")).overlaps(button) and devices(tab) == 9
}
