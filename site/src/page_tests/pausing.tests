// What a pause stops and hides, and how it ends.
import test_tabs { css, wait }
import ../rules/samples { hasty_letters, unlikely_letters }
import ./helpers {
  clear_room, devices, expect_win, headline, lit_offer, new_game, play, step_count, time_left,
}

with test_tabs

test "a pause stops the clock, the reel and the button" {
  tab = new_game()
  play(tab, "a")
  lit = lit_offer(tab)
  time = time_left(tab)
  tab.press("p")
  wait(60s)
  tab.press("right")
  tab.press_in("Bolt it on", "space")
  tab.click("Carry on")
  expect lit_offer(tab) == lit and time_left(tab) == time
  expect devices(tab) == 2
  wait(2s)
  expect lit_offer(tab) != lit and headline(tab) == ""
}

test "during a pause, nothing is unbolted, advised or steered" {
  pace = each("Lazy Sunday", "Weekday")
  tab = new_game(pace: pace)
  play(tab, "a")
  lit = lit_offer(tab)
  tab.click("Pause")
  expect tab.is_disabled("Unbolt")
  tab.press_in("Ask the hen", "enter")
  card = "Embers, sends a spark right, 3 left"
  if pace == "Lazy Sunday" {
    tab.hover(card)
    tab.click(card)
  } else {
    tab.click("Carry on")
  }

  expect lit_offer(tab) == lit and lit != card and tab.count(css(".hen-tracks")) == 0
  expect devices(tab) == 2
}

test "a pause on Late for work hides the machine and the offers, and costs nothing" {
  set_time_limit(120s)
  tab = new_game(pace: "Late for work")
  play(tab, unlikely_letters[..4])
  before = (tab.screen(), lit_offer(tab), time_left(tab))
  tab.press("p")
  expect tab.count(css(".part, .ghost-part, .offer, .mark")) == 0
  expect step_count(tab) == "Step 5 of 40" and tab.count(css(".bin")) == 24
  wait(1m)
  tab.press("p")
  expect (tab.screen(), lit_offer(tab), time_left(tab)) == before
  play(tab, unlikely_letters[4..])
  expect_win(tab, "with no help")
}

test "a pause on Lazy Sunday hides nothing" {
  tab = new_game(pace: "Lazy Sunday")
  play(tab, unlikely_letters[..3])
  tab.press("h")
  count = tab.count(css(":is(.theater, .dock, .aside) *"))
  tab.press("p")
  expect tab.count(css(":is(.theater, .dock, .aside) *"))
    == count + tab.count(css(".curtain, .curtain *"))
  expect devices(tab) == 4 and tab.is_visible(css(".ghost-part"))
  expect tab.is_visible(css(".offer.advised")) and tab.count(css(".rack.wanted, .rack.next")) == 2
}

// This lists what may be there, so that it also catches whatever is drawn in future.
test "at any moment of a timed game, a pause leaves only the bare room, the controls and the stock" {
  set_time_limit(120s)
  tab = new_game(pace: each("Weekday", "Late for work"))
  play(tab, each("", "bef", hasty_letters))
  moment = each("choosing", "advised", "handing over")
  if moment == "advised" { tab.press("h") }
  if tab.is_visible("Back up to step 6") { tab.click("Back up to step 6") }
  if moment == "handing over" { tab.press("space") }
  if each(false, true) { tab.press("p") } else { tab.click("Pause") }

  expect tab.count(css(".stage > :not(defs, rect, .grid-lines, .furniture, .goal)")) == 0
  expect tab.count(css(".goal")) == 1
  expect tab.name_of(css(".stage")) == "The cottage, with its machine hidden"
  expect tab.count(css(".dock :is(.now-running, .chooser) *"))
    == tab.count(css(".time-left, .time-left *, .steer, .steer *, .reel"))
  expect tab.count(css(".dock > *")) == 3
  for action in ["roll", "pull", "puff", "drip", "spark", "ring"] {
    expect tab.attribute(css(".rack.action-{action}"), "class") == "rack action-{action}"
  }

  expect tab.texts(css(".bin b")).size == 24 and step_count(tab).ends_with(" of 40")
}

test "the card under the mouse is still lit after a pause" {
  tab = new_game()
  play(tab, "a")
  card = "Embers, sends a spark right, 3 left"
  tab.point_at(card, 40.0, 40.0)
  tab.press("p")
  wait(5s)
  tab.press("p")
  expect lit_offer(tab) == card
}

test "Space ends a pause, and bolts nothing on" {
  tab = new_game()
  tab.press("p")
  expect tab.is_visible("Paused")
  tab.press("space")
  expect not tab.is_visible("Paused") and devices(tab) == 1
}

test "a paused game can be left, and the next one starts afresh" {
  tab = new_game()
  play(tab, "a")
  tab.press("h")
  tab.click("Pause")
  clear_room(tab, "Change room")
  expect tab.is_checked("Cottage") and tab.count(css(".hen-tracks")) == 0
  tab.click("Late for work")
  tab.click("Set off the alarm")
  expect step_count(tab) == "Step 1 of 40" and tab.count(css(".hen-tracks")) == 0
  play(tab, "a")
  wait(7s)
  expect headline(tab) == "The machine stalled"
  clear_room(tab, "Change room or pace")
  expect tab.is_visible("Room to wander")
}
