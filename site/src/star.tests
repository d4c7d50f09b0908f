// What counts as a help, and so costs the star.
import test_tabs { css, wait }
import ./helpers {
  expect_win, light, lit_offer, new_game, play, step_count, time_left, unlikely_letters,
}

with test_tabs

test "an answer from the hen costs the star, even if it's declined" {
  set_time_limit(120s)
  tab = new_game(pace: "Lazy Sunday")
  play(tab, unlikely_letters[..4])
  tab.click("Ask the hen")
  expect tab.is_visible("She knows one from step 4.")
  tab.click("Carry on regardless")
  play(tab, unlikely_letters[4..])
  expect_win(tab, "with 1 helping hand")
  tab.reload()
  tab.click("Lazy Sunday")
  expect tab.texts(css(".choice small")).first() == "✓ Served with 1 helping hand"
}

test "an answer that's dismissed is one help, and one that's followed is another" {
  set_time_limit(120s)
  tab = new_game()
  play(tab, unlikely_letters[..4])
  wait(3s)
  (lit, time) = (lit_offer(tab), time_left(tab))
  tab.press("h")
  tab.press("escape")
  expect step_count(tab) == "Step 5 of 40" and lit_offer(tab) == lit and time_left(tab) == time

  tab.press("h")
  tab.click("Back up to step 4")
  light(tab, "Bellows, sends a puff up")
  play(tab, "a" + unlikely_letters[4..])
  expect_win(tab, "with 2 helping hands")
}
