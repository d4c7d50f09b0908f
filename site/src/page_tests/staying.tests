// Playing in the hotel.
import test_tabs { css, open_blank_tab, wait }
import ../rules/samples { room_500_letters }
import ./helpers {
  clear_room, clock_at, expect_chosen, expect_win, follow_hen, hotel_card, new_game, offers, play,
  title_screen,
}

with test_tabs
with Clock = clock_at("2027-01-09T12:00:00Z")

test "the stockroom marks the three that the title screen named, and the rest have their usual stock" {
  tab = title_screen(room: "Hotel")
  tab.type("Room number", "500")
  expect tab.texts(css("#room-notice")) == ["Out of order: Sailboat, Water wheel, Matchbox"]
  tab.click("Set off the alarm")
  for name in ["sailboat", "water_wheel", "matchbox"] {
    expect tab.texts(css(".bin[data-device={name}] :is(b, strong)")) == ["Out of order"]
  }

  // The hamster is last.
  expect tab.texts(css(".bin b")) == List.filled(20, Text("3")) + ["2"]

  // After a parrot's puff, any other room would offer the sailboat.
  play(tab, "a")
  expect Set.of(offers(tab)) == Set.of(["Trumpet", "Embers", "Windmill"])

  // The parrots are used up, which isn't the same.
  play(tab, "aaaa")
  expect tab.texts(css(".bin[data-device=parrot] :is(b, strong)")) == ["0"]
  expect tab.count(css(".sold-out")) == 1 and tab.count(css(".out-of-order")) == 3
}

test "following the hen wins room 500, whose record is its own and can then be bettered" {
  set_time_limit(120s)
  tab = title_screen(room: "Hotel", pace: "Lazy Sunday")
  tab.type("Room number", "500")
  expect hotel_card(tab) == "A room a day"
  tab.click("Set off the alarm")
  expect tab.is_visible("Room 500")
  follow_hen(tab)
  expect_win(tab, "with 8 helping hands")
  expect tab.is_visible("Room 500")
  clear_room(tab, "Change room or pace")
  expect_chosen(tab, 500)
  expect hotel_card(tab) == "✓ Served with 8 helping hands" and tab.count(css(".mornings")) == 0

  tab.click("Weekday")
  expect hotel_card(tab) == "A room a day"
  tab.click("Lazy Sunday")
  for entry in ["50", "5000"] {
    tab.type("Room number", entry)
    expect hotel_card(tab) == "A room a day"
  }

  tab.type("Room number", "500")
  tab.click("Set off the alarm")
  play(tab, room_500_letters)
  expect_win(tab, "with no help")
  tab.reload()
  tab.click("Lazy Sunday")
  tab.click("Hotel")
  tab.type("Room number", "500")
  expect hotel_card(tab) == "★ Served with no help"
}

test "a hotel game can be paused, stall and be carried on, with its number in view" {
  tab = new_game(room: "Hotel", pace: "Late for work")
  play(tab, "a")
  tab.press("p")
  expect tab.count(css(".part, .offer")) == 0 and tab.is_visible("Room 9")
  tab.press("p")
  wait(10s)
  expect tab.is_visible("The machine stalled") and tab.is_visible("Room 9")
  tab.click("Watch the replay")
  expect tab.is_visible("Room 9")
  tab.click("Skip")
  tab.click("Back up and carry on")
  expect tab.count(css(".hen-tracks")) == 5 and tab.is_visible("Room 9")
}

test "old records still show after a win in the hotel, and the cottage has nothing out of order" {
  set_time_limit(120s)
  open_blank_tab().store(
    :local,
    "records",
    `{"fewest_helps":{"cottage weekday":0,"bookshop weekday":1,"houseboat weekday":3}}`,
  )
  tab = new_game(room: "Hotel")
  follow_hen(tab)
  expect_win(tab, "with 8 helping hands")
  tab.reload()
  expect tab.texts(css(".venues small")) == [
    "★ Served with no help",
    "✓ Served with 1 helping hand",
    "✓ Served with 3 helping hands",
    "✓ Served with 8 helping hands",
  ]

  cottage = new_game()
  expect cottage.count(css(".bin b")) == 24
    and cottage.count(css(".out-of-order, .room-number")) == 0
}
