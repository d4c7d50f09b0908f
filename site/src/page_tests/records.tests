// What counts as a help, and the records that the page keeps.
import test_tabs { css, open_blank_tab, wait }
import ../rules/samples { hasty_letters, room_500_letters, unlikely_letters, winning_letters }
import ./helpers {
  change_pace, clear_room, clock_at, expect_chosen, expect_win, follow_hen, hotel_card, light,
  lit_offer, new_game, play, records, step_count, time_left, title_screen,
}

with test_tabs

test "an answer from the hen costs the star, even if it's declined" {
  set_time_limit(120s)
  tab = new_game(pace: "Lazy Sunday")
  play(tab, unlikely_letters[..4])
  tab.click("Ask the hen")
  expect tab.is_visible("She knows one from step 4.")
  tab.click("Carry on regardless")
  play(tab, unlikely_letters[4..])
  expect_win(tab, "with 1 helping hand")
  tab.reload()
  tab.click("Lazy Sunday")
  expect tab.texts(css(".choice small")).first() == "✓ Served with 1 helping hand"
}

test "an answer that's dismissed is one help, and one that's followed is another" {
  set_time_limit(120s)
  tab = new_game()
  play(tab, unlikely_letters[..4])
  wait(3s)
  (lit, time) = (lit_offer(tab), time_left(tab))
  tab.press("h")
  tab.press("escape")
  expect step_count(tab) == "Step 5 of 40" and lit_offer(tab) == lit and time_left(tab) == time

  tab.press("h")
  tab.click("Back up to step 4")
  light(tab, "Bellows, sends a puff up")
  play(tab, "a" + unlikely_letters[4..])
  expect_win(tab, "with 2 helping hands")
}

type Way =
  | unbolt
  | ask_and_follow
  | ask_and_back_up
  | decline
  | dismiss
  | recover
  | recover_regardless
  | pause

test "every way of getting help counts once, and a pause doesn't count" {
  set_time_limit(120s)
  way = each(Way.all)
  tab = new_game(pace: "Late for work")

  // She knows a way from step 4, and none from step 5.
  play(tab, unlikely_letters[..if way == :ask_and_follow { 3 } else { 4 }])
  if way is :ask_and_follow | :ask_and_back_up | :decline | :dismiss { tab.press("h") }
  match way {
    :unbolt => tab.press("backspace")
    :ask_and_follow => expect tab.count(css(".hen-tracks")) == 5
    :ask_and_back_up => tab.click("Back up to step 4")
    :decline => tab.click("Carry on regardless")
    :dismiss => tab.press("escape")
    :recover | :recover_regardless => {
      wait(10s)
      tab.click("Back up and carry on")
      tab.click(if way == :recover { "Back up to step 4" } else { "Carry on regardless" })
    }
    :pause => for _ in 0..2 { tab.press("p") }
  }

  if step_count(tab) == "Step 4 of 40" {
    light(tab, "Bellows, sends a puff up")
    play(tab, "a")
  }

  play(tab, unlikely_letters[4..])
  expect_win(tab, if way == :pause { "with no help" } else { "with 1 helping hand" })
}

const bookshop_letters = "cbfaccbcbabbfabaefababhfcbbfdagababaaaa"
const houseboat_letters = "baccadaacdbfeacaccacdceebfbdcbebdabdaaa"

test "a record counts each kind of help, under the room and the pace that it was won at" {
  set_time_limit(120s)
  tab = new_game(room: "Houseboat", pace: "Late for work")
  tab.click("Ask the hen")
  play(tab, "a")
  wait(20s)
  tab.click("Back up and carry on")
  tab.click("Unbolt")

  // None of these is a help.
  for key in ["backspace", "p", "h", "p"] { tab.press(key) }

  play(tab, houseboat_letters)
  expect_win(tab, "with 3 helping hands")
  expect records(tab) == ["Houseboat, Late for work: ✓ Served with 3 helping hands"]
}

test "a loss sets no record, and starting over forgets its helps" {
  set_time_limit(120s)
  tab = new_game(pace: "Lazy Sunday")
  play(tab, "a")
  tab.click("Unbolt")
  play(tab, hasty_letters + "a")
  wait(3s)
  expect tab.stored(:local, "records") is none

  clear_room(tab, "Start over")
  play(tab, winning_letters)

  // A stray key can't spoil the win while the mallet falls.
  for key in ["backspace", "h", "space"] { tab.press(key) }

  wait(3s)
  expect tab.stored(:local, "records") is not none
  expect records(tab) == ["Cottage, Lazy Sunday: ★ Served with no help"]
}

test "two tabs that win at the same moment both keep their records" {
  set_time_limit(120s)
  first = new_game(room: "Bookshop", pace: "Lazy Sunday")
  play(first, "a")
  first.click("Unbolt")
  play(first, bookshop_letters[..38])
  second = new_game(room: "Houseboat", pace: "Lazy Sunday")
  play(second, houseboat_letters[..38])
  first.press("space")
  second.press("space")
  wait(4s)
  expect first.is_visible("Skip") and second.is_visible("Skip")
  expect records(first) == [
    "Bookshop, Lazy Sunday: ✓ Served with 1 helping hand",
    "Houseboat, Lazy Sunday: ★ Served with no help",
  ]
}

test "a change later on isn't a help, and the win is the slower pace's alone" {
  set_time_limit(120s)
  (first, second) = each(("Lazy Sunday", "Late for work"), ("Late for work", "Lazy Sunday"))
  tab = new_game(pace: first)
  play(tab, unlikely_letters[..20])
  change_pace(tab, second)
  play(tab, unlikely_letters[20..])
  expect_win(tab, "with no help")
  expect records(tab) == ["Cottage, Lazy Sunday: ★ Served with no help"]
}

test "following the hen wins room 500, whose record is its own and can then be bettered"
    with Clock = clock_at("2027-01-09T12:00:00Z") {
  set_time_limit(120s)
  tab = title_screen(room: "Hotel", pace: "Lazy Sunday")
  tab.type("Room number", "500")
  expect hotel_card(tab) == "A room a day"
  tab.click("Set off the alarm")
  expect tab.is_visible("Room 500")
  follow_hen(tab)
  expect_win(tab, "with 8 helping hands")
  expect tab.is_visible("Room 500")
  clear_room(tab, "Change room or pace")
  expect_chosen(tab, 500)
  expect hotel_card(tab) == "✓ Served with 8 helping hands" and tab.count(css(".mornings")) == 0

  tab.click("Weekday")
  expect hotel_card(tab) == "A room a day"
  tab.click("Lazy Sunday")
  for entry in ["50", "5000"] {
    tab.type("Room number", entry)
    expect hotel_card(tab) == "A room a day"
  }

  tab.type("Room number", "500")
  tab.click("Set off the alarm")
  play(tab, room_500_letters)
  expect_win(tab, "with no help")
  tab.reload()
  tab.click("Lazy Sunday")
  tab.click("Hotel")
  tab.type("Room number", "500")
  expect hotel_card(tab) == "★ Served with no help"
}

test "old records still show after a win in the hotel, and the cottage has nothing out of order"
    with Clock = clock_at("2027-01-09T12:00:00Z") {
  set_time_limit(120s)
  open_blank_tab().store(
    :local,
    "records",
    `{"fewest_helps":{"cottage weekday":0,"bookshop weekday":1,"houseboat weekday":3}}`,
  )
  tab = new_game(room: "Hotel")
  follow_hen(tab)
  expect_win(tab, "with 8 helping hands")
  tab.reload()
  expect tab.texts(css(".venues small")) == [
    "★ Served with no help",
    "✓ Served with 1 helping hand",
    "✓ Served with 3 helping hands",
    "✓ Served with 8 helping hands",
  ]

  cottage = new_game()
  expect cottage.count(css(".bin b")) == 24
    and cottage.count(css(".out-of-order, .room-number")) == 0
}

test "a slower pace that comes in with the mallet doesn't count, and one a device earlier does" {
  set_time_limit(120s)
  (size, pace) = each((39, "Late for work"), (38, "Lazy Sunday"))
  tab = new_game(pace: "Late for work")
  play(tab, unlikely_letters[..size - 1])
  change_pace(tab, "Lazy Sunday")
  play(tab, unlikely_letters[size - 1..])
  expect_win(tab, "with no help")
  clear_room(tab, "Change room or pace")
  expect tab.is_checked("Lazy Sunday")
  expect tab.is_visible("Room to wander") == (pace != "Lazy Sunday")
  expect records(tab) == ["Cottage, {pace}: ★ Served with no help"]
}

test "saved records and mornings that can't be read are passed over, and a win is still saved" {
  set_time_limit(120s)
  blank = open_blank_tab()
  blank.store(:local, "records", "oops")
  blank.store(:local, "mornings", "[1")
  tab = title_screen()
  expect tab.texts(css(".venues small"))
    == ["Room to wander", "Narrow aisles", "Mind the mast", "A room a day"]
  expect tab.count(css(".mornings, .toast, [role=alert]")) == 0
  tab.click("Set off the alarm")
  play(tab, unlikely_letters)
  expect_win(tab, "with no help")
  expect records(tab) == ["Cottage, Weekday: ★ Served with no help"]
}
