// Choosing a room in the hotel, and playing there.
import test_tabs { css, open_blank_tab, open_tab, wait }
import ./helpers {
  clock_at, devices, expect_chosen, new_game, offers, play, step_count, title_screen,
}

with test_tabs
with Clock = clock_at("2027-01-09T12:00:00Z")

const message = "The hotel has rooms 1 to 999."

test "switching to the hotel picks today's room, shows only its alarm and names what's out of order" {
  tab = title_screen(room: "Hotel")
  expect_chosen(tab, 9)
  expect tab.texts(css("#room-notice")) == ["Out of order: Bellows, Parrot, Trumpet"]
  expect tab.count(css(".stage .furniture")) == 6
  expect tab.attribute(css(".goal g:has(> text)"), "transform") == "translate(700 300)"
  wait(20s)
  expect_chosen(tab, 9)

  tab.type("Room number", "500")
  expect_chosen(tab, 500)
  tab.click("Cottage")
  expect not tab.is_visible("Room number") and devices(tab) == 40
  tab.click("Hotel")
  expect_chosen(tab, 9)
}

test "today's room goes by the player's own calendar" {
  (moment, zone, number) = each(
    ("2027-01-09T23:30:00Z", "America/New_York", 9),
    ("2027-01-09T23:30:00Z", "Asia/Tokyo", 10),
    ("2027-01-10T04:30:00Z", "America/New_York", 9),
    ("2027-03-01T12:00:00Z", "UTC", 60),
    ("2029-09-25T12:00:00Z", "UTC", 999),
    ("2029-09-26T12:00:00Z", "UTC", 1),
    ("2026-12-31T12:00:00Z", "UTC", 999),
  )
  with Clock = clock_at(moment) {
    tab = open_blank_tab()
    tab.set_time_zone(zone)
    tab.visit("/")
    tab.click("Hotel")
    expect_chosen(tab, number)
  }
}

test "anything but a room's number gets a message, and no game in the hotel" {
  tab = title_screen(room: "Hotel")
  tab.type("Room number", each("0", "1000", "2.5", "", "-3", "9x", "1e2"))
  expect tab.is_visible(message) and tab.attribute("Room number", "aria-invalid") == "true"
  tab.click("Set off the alarm")
  expect tab.is_focused("Room number")
  tab.press("enter")
  expect tab.count(css(".screen-title")) == 1 and tab.is_visible(message)

  tab.click("Today's room")
  expect_chosen(tab, 9)
  expect not tab.is_visible(message)

  tab.type("Room number", "0")
  tab.click("Cottage")
  expect not tab.is_visible(message)
  tab.click("Set off the alarm")
  expect step_count(tab) == "Step 1 of 40" and tab.count(css(".screen-building .room-cottage")) == 1
}

test "the number stays as it is at midnight, after Start over and back on the title screen"
    with Clock = clock_at("2027-01-09T23:59:55Z") {
  tab = title_screen(room: "Hotel")
  wait(10s)
  expect_chosen(tab, 9)
  tab.click("Set off the alarm")
  tab.click("Pause")
  tab.click("Start over")
  expect tab.name_of(css(".screen-building .stage")).starts_with("Hotel room 9,")
  tab.click("Pause")
  tab.click("Change room")
  expect_chosen(tab, 9)
  tab.click("Today's room")
  expect_chosen(tab, 10)
}

test "a room can be chosen and set off with only a keyboard" {
  tab = open_tab("/")
  tab.click("Mute")
  tab.press_in("Houseboat", "right")
  tab.press("tab")
  expect tab.is_focused("Room number")
  tab.type("Room number", "77")
  tab.press("tab")
  tab.press("space")
  expect_chosen(tab, 9)
  tab.type("Room number", " 077")
  tab.press("enter")
  expect tab.name_of(css(".screen-building .stage")).starts_with("Hotel room 77,")
}

test "the stockroom marks the three that the title screen named, and the rest have their usual stock" {
  tab = title_screen(room: "Hotel")
  tab.type("Room number", "500")
  expect tab.texts(css("#room-notice")) == ["Out of order: Sailboat, Water wheel, Matchbox"]
  tab.click("Set off the alarm")
  for name in ["sailboat", "water_wheel", "matchbox"] {
    expect tab.texts(css(".bin[data-device={name}] :is(b, strong)")) == ["Out of order"]
  }

  // The hamster is last.
  expect tab.texts(css(".bin b")) == List.filled(20, Text("3")) + ["2"]

  // After a parrot's puff, any other room would offer the sailboat.
  play(tab, "a")
  expect Set.of(offers(tab)) == Set.of(["Trumpet", "Embers", "Windmill"])

  // The parrots are used up, which isn't the same.
  play(tab, "aaaa")
  expect tab.texts(css(".bin[data-device=parrot] :is(b, strong)")) == ["0"]
  expect tab.count(css(".sold-out")) == 1 and tab.count(css(".out-of-order")) == 3
}

test "a hotel game can be paused, stall and be carried on, with its number in view" {
  tab = new_game(room: "Hotel", pace: "Late for work")
  play(tab, "a")
  tab.press("p")
  expect tab.count(css(".part, .offer")) == 0 and tab.is_visible("Room 9")
  tab.press("p")
  wait(10s)
  expect tab.is_visible("The machine stalled") and tab.is_visible("Room 9")
  tab.click("Watch the replay")
  expect tab.is_visible("Room 9")
  tab.click("Skip")
  tab.click("Back up and carry on")
  expect tab.count(css(".hen-tracks")) == 5 and tab.is_visible("Room 9")
}
