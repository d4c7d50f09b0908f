// Links that replay a machine, or invite a friend to a hotel room.
import test_tabs { BrowserTab, css, open_tab, wait }
import ../rules/samples { room_500_letters, unlikely_letters, winning_letters }
import ../sharing { Copier }
import ./helpers {
  RefusingCopier, clock_at, devices, expect_chosen, expect_nothing_spills, expect_win, headline,
  hotel_card, new_game, play, step_count, title_screen,
}

with test_tabs

test "a winner can copy a link to the machine that they built" {
  set_time_limit(120s)
  tab = new_game()
  play(tab, winning_letters)
  expect_win(tab, "with no help")
  tab.click("Copy a link to it")
  expect tab.is_visible("Copied a link that replays this machine.")
  expect "{tab.copied() else ""}".ends_with("/?machine=cottage-{winning_letters}")
}

test "if the browser won't copy the link, a phone shows all of it until it's dismissed"
    with Copier = RefusingCopier {} {
  set_time_limit(5m)
  tab = new_game()
  play(tab, winning_letters)
  expect_win(tab, "with no help")
  tab.click("Copy a link to it")
  wait(1m)
  expect tab.has_text(css(".toast"), "Copy this link by hand: http")
  expect tab.has_text(css(".toast"), "/?machine=cottage-{winning_letters}")
  expect_nothing_spills(tab)
  tab.resize(360, 700)
  tab.tap(css(".toast button"))
  wait(1s)
  expect tab.count(css(".toast")) == 0
}

test "a link replays its machine, and then offers a game in the same room" {
  tab = open_tab("/?machine=houseboat-ea")
  tab.set_frame_rate(10)
  expect tab.is_visible("Someone has built you a machine.")
  wait(3500ms)
  expect tab.attribute(css(".room-houseboat .running"), "data-device") == "bellows"
  wait(6s)
  expect tab.is_checked("Houseboat")
  tab.click("Set off the alarm")
  expect step_count(tab) == "Step 1 of 40" and devices(tab) == 1
}

test "after a link's replay, a replay of your own game ends at its result" {
  tab = open_tab("/?machine=houseboat-ea")
  tab.set_frame_rate(10)
  tab.click("Mute")
  tab.click("Build my own")
  tab.click("Set off the alarm")
  play(tab, "a")
  wait(20s)
  tab.click("Watch the replay")
  tab.click("Skip")
  expect headline(tab) == "The machine stalled"
}

test "watching someone else's breakfast sets no record" {
  tab = open_tab("/?machine=cottage-{winning_letters}")
  tab.click("Build my own")
  expect tab.is_visible("Room to wander")
}

test "a broken link says so, and leaves the game to play" {
  tab = open_tab("/?machine=cottage-zzz")
  expect tab.is_visible("That link's machine has a screw loose, and won't run.")
  expect tab.is_visible("Set off the alarm")
}

test "an old link still replays its win" {
  set_time_limit(120s)
  tab = open_tab("/?machine=cottage-{unlikely_letters}")
  tab.set_frame_rate(10)
  wait(44s)
  expect step_count(tab) == "Step 40 of 40" and tab.count(css(".room-cottage .sleeper.awake")) == 1
  wait(2s)
  expect tab.is_checked("Cottage") and devices(tab) == 40
}

// Where each piece of furniture is, and then each device and where it is.
fn scenery(tab: BrowserTab) -> List<Text?> {
  var found = List<Text?>()
  for i in 1..=tab.count(css(".furniture")) {
    found.push(tab.attribute(css(".furniture:nth-child({i} of .furniture)"), "transform"))
  }

  for i in 1..=40 {
    part = ".machine > :nth-child({i})"
    found.push(tab.attribute(css(part), "data-device"))
    found.push(tab.attribute(css("{part} g:has(> .contraption)"), "transform"))
  }

  found
}

test "a hotel win has a link that replays it, and an invitation that doesn't" {
  set_time_limit(120s)
  tab = title_screen(room: "Hotel", pace: "Lazy Sunday")
  tab.type("Room number", "500")
  tab.click("Set off the alarm")
  play(tab, room_500_letters)
  expect_win(tab, "with no help")
  tab.click("Invite a friend")
  expect "{tab.copied() else ""}".ends_with("/?room=500")
  tab.click("Copy a link to it")
  link = "/?machine=hotel500-{room_500_letters}"
  expect "{tab.copied() else ""}".ends_with(link)

  friend = open_tab(link, browser: "friend")
  expect scenery(friend) == scenery(tab)
}

test "a year later, a hotel link replays its win, and leaves the room chosen with only its alarm"
    with Clock = clock_at("2028-01-09T12:00:00Z") {
  set_time_limit(120s)
  tab = open_tab("/?machine=hotel500-{room_500_letters}")
  tab.set_frame_rate(10)
  expect tab.is_visible("Room 500")
  expect scenery(tab)[..5] == [
    "translate(0 600)", "translate(0 0)", "translate(700 600)", "translate(0 200)",
    "translate(400 100)",
  ]
  if each(false, true) {
    tab.click("Build my own")
  } else {
    wait(44s)
    expect step_count(tab) == "Step 40 of 40" and tab.count(css(".sleeper.awake")) == 1
    wait(2s)
  }

  expect_chosen(tab, 500)
  expect hotel_card(tab) == "A room a day" and tab.stored_keys(:local).is_empty()
}

test "a lost game in the hotel can invite a friend to its room, and one elsewhere can't" {
  tab = title_screen(room: "Hotel", pace: "Late for work")
  tab.type("Room number", "77")
  tab.click("Set off the alarm")
  play(tab, "a")
  wait(10s)
  expect headline(tab) == "The machine stalled"
  tab.press_in("Invite a friend", "enter")
  expect tab.is_visible("Copied a link to room 77, which gives nothing away.")
  expect "{tab.copied() else ""}".cut('?').1 == "room=77"
  expect_chosen(open_tab("/?room=77", browser: "friend"), 77)

  at_home = new_game(pace: "Late for work")
  play(at_home, "a")
  wait(10s)
  expect headline(at_home) == "The machine stalled" and not at_home.is_visible("Invite a friend")
}

test "a link with a bad number gets a message, and the usual title screen" {
  query = each(
    "room=0",
    "room=1000",
    "room=x",
    "room=",
    "machine=hotel1000-a",
    "machine=hotel-a",
    "machine=hotel0-a&room=9",
  )
  tab = open_tab("/?{query}")
  message = if query.starts_with("room") {
    "The hotel has rooms 1 to 999."
  } else {
    "a screw loose"
  }

  expect tab.count(css(".toast")) == 1 and tab.has_text(css(".toast"), message)
  expect tab.is_checked("Cottage") and tab.count(css(".room-cottage")) == 1 and devices(tab) == 40
}

test "if a link has a machine and a room, only the machine counts" {
  tab = open_tab("/?room={each("77", "0")}&machine=hotel9-a")
  expect tab.is_visible("Room 9") and tab.count(css(".toast")) == 0
  tab.click("Build my own")
  expect_chosen(tab, 9)
}

test "a friend's machine stays on the title screen until another room is chosen" {
  tab = open_tab("/?machine=houseboat-ea")
  tab.set_frame_rate(10)
  wait(2500ms)
  tab.click("Build my own")
  expect tab.is_checked("Houseboat") and devices(tab) == 3

  // It goes on from where its replay had got to, and then starts again.
  expect step_count(tab) == "Step 2 of 40"
  wait(6500ms)
  expect step_count(tab) == "Step 0 of 40"
  wait(13500ms)
  expect tab.is_checked("Houseboat") and devices(tab) == 3

  for room in ["Cottage", "Houseboat"] { tab.click(room) }
  expect tab.count(css(".room-houseboat")) == 1 and devices(tab) == 40
}

test "a link's room number may begin with zeros" {
  tab = open_tab("/?machine=hotel009-a")
  expect tab.is_visible("Room 9") and devices(tab) == 2 and tab.count(css(".screen-replay")) == 1
  tab.click("Build my own")
  expect_chosen(tab, 9)
  expect_chosen(open_tab("/?room=009"), 9)
}
