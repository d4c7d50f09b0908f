// What a pause hides, and what it leaves.
import test_tabs { css, wait }
import ./helpers { expect_win, lit_offer, new_game, play, step_count, time_left, unlikely_letters }

with test_tabs

test "a pause on Late for work hides the machine and the offers, and costs nothing" {
  set_time_limit(120s)
  tab = new_game(pace: "Late for work")
  play(tab, unlikely_letters[..4])
  before = (tab.screen(), lit_offer(tab), time_left(tab))
  tab.press("p")
  expect tab.count(css(".part, .ghost-part, .offer, .mark")) == 0
  expect step_count(tab) == "Step 5 of 40" and tab.count(css(".bin")) == 24
  wait(1m)
  tab.press("p")
  expect (tab.screen(), lit_offer(tab), time_left(tab)) == before
  play(tab, unlikely_letters[4..])
  expect_win(tab, "with no help")
}

test "a pause on Lazy Sunday hides nothing" {
  tab = new_game(pace: "Lazy Sunday")
  play(tab, unlikely_letters[..3])
  tab.press("h")
  count = tab.count(css(":is(.theater, .dock, .aside) *"))
  tab.press("p")
  expect tab.count(css(":is(.theater, .dock, .aside) *"))
    == count + tab.count(css(".curtain, .curtain *"))
  expect tab.count(css(".machine .part")) == 4 and tab.is_visible(css(".ghost-part"))
  expect tab.is_visible(css(".offer.advised")) and tab.count(css(".rack.wanted, .rack.next")) == 2
}
