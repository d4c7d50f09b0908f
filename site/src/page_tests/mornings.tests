// The mornings that the page counts.
import test_tabs { BrowserTab, css, open_blank_tab, open_tab, wait }
import time
import ./helpers {
  clear_room, clock_at, expect_counts_in_full, expect_win, follow_hen, new_game, play, title_screen,
}

with test_tabs
with Clock = clock_at("2027-01-09T12:00:00Z")

fn mornings(tab: BrowserTab) -> Text { tab.texts(css(".mornings")).join("") }

fn wait_until(moment: Str) {
  wait(time.parse(moment).map(then => then - Clock.now()) else panic("not a moment"))
}

fn come_back(edit tab: BrowserTab, moment: Str) {
  tab.close()
  wait_until(moment)
  tab = title_screen(room: "Hotel", pace: "Lazy Sunday")
}

test "a morning counts once, for the day of its alarm, and a run ends when a day is missed" {
  set_time_limit(5m)
  var tab = title_screen(room: "Hotel", pace: "Lazy Sunday")
  expect mornings(tab) == ""
  for _ in 0..2 {
    tab.click("Set off the alarm")
    follow_hen(tab)
    expect_win(tab, "with 8 helping hands")
    clear_room(tab, "Change room or pace")
    expect mornings(tab) == "1 morning in a row"
  }

  tab.reload()
  expect mornings(tab) == "1 morning in a row"

  come_back(edit tab, "2027-01-10T23:58:00Z")
  tab.click("Set off the alarm")
  tab.hide()
  wait_until("2027-01-11T00:04:20Z")
  tab.show()
  follow_hen(tab)
  expect_win(tab, "with 8 helping hands")
  clear_room(tab, "Start over")
  expect tab.is_visible("Room 10")
  follow_hen(tab)
  expect_win(tab, "with 8 helping hands")
  clear_room(tab, "Change room or pace")
  expect mornings(tab) == "2 mornings in a row"

  come_back(edit tab, "2027-01-11T23:59:58Z")
  expect mornings(tab) == "2 mornings in a row"
  wait(3s)
  expect mornings(tab) == ""
  tab.click("Today's room")
  tab.click("Set off the alarm")
  expect tab.is_visible("Room 12")
  follow_hen(tab)
  expect_win(tab, "with 8 helping hands")
  clear_room(tab, "Change room or pace")
  expect mornings(tab) == "1 morning in a row"
}

test "after midnight, carrying on keeps the alarm's day, and starting over is a new alarm"
    with Clock = clock_at("2027-01-09T23:59:55Z") {
  set_time_limit(120s)
  tab = new_game(room: "Hotel", pace: "Late for work")
  play(tab, "a")
  wait(10s)
  carries_on = each(false, true)
  if carries_on { tab.click("Back up and carry on") } else { clear_room(tab, "Start over") }
  follow_hen(tab)
  expect_win(tab, "with 8 helping hands")
  clear_room(tab, "Change room or pace")
  expect mornings(tab) == if carries_on { "1 morning in a row" } else { "" }
}

test "tomorrow's room earns nothing, even if it's today's by the time that it's won"
    with Clock = clock_at("2027-01-09T23:59:55Z") {
  set_time_limit(120s)
  tab = title_screen(room: "Hotel")
  tab.type("Room number", "10")
  tab.click("Set off the alarm")
  follow_hen(tab)
  expect_win(tab, "with 8 helping hands")
  clear_room(tab, "Change room or pace")
  expect mornings(tab) == ""
}

test "two tabs that win two days' rooms at the same moment both keep their mornings"
    with Clock = clock_at("2027-01-09T23:59:55Z") {
  set_time_limit(120s)
  first = new_game(room: "Hotel", pace: "Lazy Sunday")
  follow_hen(first, until: 39)
  second = new_game(room: "Hotel", pace: "Lazy Sunday")
  follow_hen(second, until: 39)
  first.press("space")
  second.press("space")
  wait(4s)
  expect mornings(open_tab("/")) == "2 mornings in a row"
}

test "a long run that was saved before is read by the player's own calendar, and fits a phone" {
  set_time_limit(120s)
  tab = open_blank_tab()

  // It's already the 10th here, and the run ends on the 10th.
  tab.set_time_zone("Pacific/Kiritimati")
  days = List.filled_by(1200, i => "{20_828 - i}").join(",")
  tab.store(:local, "mornings", "\{\"days\":[{days}]}")
  tab.visit("/")
  expect mornings(tab) == "1,200 mornings in a row"
  for (width, height) in [(320, 568), (568, 320)] {
    tab.resize(width, height)
    expect_counts_in_full(tab, width)
  }
}
