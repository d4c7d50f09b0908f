// What counts as a help, and so costs the star.
import test_tabs { css, wait }
import ../rules/samples { unlikely_letters }
import ./helpers { expect_win, light, lit_offer, new_game, play, step_count, time_left }

with test_tabs

test "an answer from the hen costs the star, even if it's declined" {
  set_time_limit(120s)
  tab = new_game(pace: "Lazy Sunday")
  play(tab, unlikely_letters[..4])
  tab.click("Ask the hen")
  expect tab.is_visible("She knows one from step 4.")
  tab.click("Carry on regardless")
  play(tab, unlikely_letters[4..])
  expect_win(tab, "with 1 helping hand")
  tab.reload()
  tab.click("Lazy Sunday")
  expect tab.texts(css(".choice small")).first() == "✓ Served with 1 helping hand"
}

test "an answer that's dismissed is one help, and one that's followed is another" {
  set_time_limit(120s)
  tab = new_game()
  play(tab, unlikely_letters[..4])
  wait(3s)
  (lit, time) = (lit_offer(tab), time_left(tab))
  tab.press("h")
  tab.press("escape")
  expect step_count(tab) == "Step 5 of 40" and lit_offer(tab) == lit and time_left(tab) == time

  tab.press("h")
  tab.click("Back up to step 4")
  light(tab, "Bellows, sends a puff up")
  play(tab, "a" + unlikely_letters[4..])
  expect_win(tab, "with 2 helping hands")
}

type Way =
  | unbolt
  | ask_and_follow
  | ask_and_back_up
  | decline
  | dismiss
  | recover
  | recover_regardless
  | pause

test "every way of getting help counts once, and a pause doesn't count" {
  set_time_limit(120s)
  way = each(Way.all)
  tab = new_game(pace: "Late for work")

  // She knows a way from step 4, and none from step 5.
  play(tab, unlikely_letters[..if way == :ask_and_follow { 3 } else { 4 }])
  if way is :ask_and_follow | :ask_and_back_up | :decline | :dismiss { tab.press("h") }
  match way {
    :unbolt => tab.press("backspace")
    :ask_and_follow => expect tab.count(css(".hen-tracks")) == 5
    :ask_and_back_up => tab.click("Back up to step 4")
    :decline => tab.click("Carry on regardless")
    :dismiss => tab.press("escape")
    :recover | :recover_regardless => {
      wait(10s)
      tab.click("Back up and carry on")
      tab.click(if way == :recover { "Back up to step 4" } else { "Carry on regardless" })
    }
    :pause => for _ in 0..2 { tab.press("p") }
  }

  if step_count(tab) == "Step 4 of 40" {
    light(tab, "Bellows, sends a puff up")
    play(tab, "a")
  }

  play(tab, unlikely_letters[4..])
  expect_win(tab, if way == :pause { "with no help" } else { "with 1 helping hand" })
}
