// The page at the sizes of a phone, a tablet and a laptop.
import test_tabs { BrowserTab, css, open_tab, wait }
import ./helpers {
  clear_room, expect_counts_in_full, expect_nothing_spills, follow_hen, new_game, play, tap_afresh,
  title_screen,
}
import ../rules/samples { hasty_letters }

with test_tabs

fn is_on_screen(tab: BrowserTab, target: Str, height: Int) -> Bool {
  box = tab.bounding_box(target)
  box.y >= 0.0 and box.y + box.height <= F64(height) and not tab.overflows_horizontally(css("html"))
}

test "the room and the main button are in view together, without scrolling" {
  set_time_limit(120s)
  (width, height) = each((360, 700), (844, 390), (820, 1180), (1024, 640))
  tab = new_game()
  tab.resize(width, height)
  play(tab, "a")
  expect is_on_screen(tab, css(".stage"), height) and is_on_screen(tab, "Bolt it on", height)
  wait(16s)
  expect is_on_screen(tab, "Back up and carry on", height)
  clear_room(tab, "Change room or pace")
  expect is_on_screen(tab, "Set off the alarm", height)
}

test "nothing spills out of its box, on any screen" {
  set_time_limit(120s)
  expect_nothing_spills(open_tab("/?machine=broken"))
  tab = new_game(pace: "Late for work")
  play(tab, hasty_letters)
  tab.press("p")
  expect_nothing_spills(tab)
  tab.press("p")
  tab.press("h")
  expect_nothing_spills(tab)
  tab.click("Carry on regardless")
  wait(5s)
  expect_nothing_spills(tab)
  tab.click("Watch the replay")
  wait(3s)
  expect_nothing_spills(tab)
  tab.click("Skip")
  tab.click("Back up and carry on")
  expect_nothing_spills(tab)
  tab.click("Back up to step 6")
  expect_nothing_spills(tab)
}

test "the top bar's counts can be read in full, however the phone is held" {
  set_time_limit(120s)
  tab = new_game(pace: "Lazy Sunday")
  play(tab, "a")
  for (width, height) in [(320, 568), (480, 320), (568, 320), (700, 560), (844, 390), (1024, 640)] {
    tab.resize(width, height)
    expect tab.texts(css(".tally p")) == ["Step 2 of 40", "95 squares free"]
    expect_counts_in_full(tab, width)
  }
}

test "the hotel's title screen fits, and a finger can choose a room there" {
  set_time_limit(120s)
  tab = title_screen(room: "Hotel")
  expect_nothing_spills(tab)
  for (width, height) in [(320, 568), (568, 320), (1024, 640)] {
    tab.resize(width, height)
    for entry in ["0", "999"] {
      tab.type("Room number", entry)
      for target in [css(".stage"), "Room number", css("#room-notice"), "Set off the alarm"] {
        expect is_on_screen(tab, target, height)
      }
    }

    expect not tab.overflows_horizontally(css(".dock, .choice, .reception"))
    tab.tap("Today's room")
    expect tab.value("Room number") == "60"
  }
}

test "on a small phone, room 999 can be won with its number and the counts always in full" {
  set_time_limit(5m)
  (width, height) = each((320, 568), (568, 320))
  tab = title_screen(room: "Hotel", pace: "Lazy Sunday")
  tab.resize(width, height)
  tab.type("Room number", "999")
  tab.tap("Set off the alarm")
  follow_hen(tab, until: 38)
  free = tab.texts(css(".free-squares")).join("")
  expect tab.texts(css(".tally p")) == ["Step 38 of 40", "Room 999", free]
  expect_counts_in_full(tab, width)

  // They're still there after a look at the stockroom.
  tab.focus(css(".bin[data-device=hamster]"))
  expect_counts_in_full(tab, width)
  expect not tab.overflows_horizontally(css(".bin, .bin strong"))

  follow_hen(tab)
  wait(4s)
  expect tab.is_visible("Room 999")
  expect_counts_in_full(tab, width)
  tab.tap("Skip")
  expect tab.is_visible("Room 999")
  expect_counts_in_full(tab, width)
  expect is_on_screen(tab, css(".dock h2"), height) and is_on_screen(tab, "Invite a friend", height)
  tab.tap("Invite a friend")
  expect "{tab.copied() else ""}".ends_with("/?room=999")
}

fn tap_on_a_device(tab: BrowserTab) {
  tap_afresh(tab, "Bolt it on")
  wait(1s)
}

// Each thing on the card is inside the room and the window, and clear of all else.
fn expect_pause_card_in_full(tab: BrowserTab, height: Int) {
  things = ".curtain :is(h2, .choice, p, button)"
  (room, boxes) = (tab.bounding_box(css(".theater")), tab.bounding_boxes(css(things)))
  expect boxes.size == 8
  others = tab.bounding_boxes(css("{things}, .masthead, .dock, .toast"))
  for box in boxes {
    expect max(room.y, 0.0) <= box.y
      and box.y + box.height <= min(room.y + room.height, F64(height))
    expect room.x <= box.x and box.x + box.width <= room.x + room.width
    expect others.count(other => other.overlaps(box)) == 1
  }

  expect not tab.overflows_horizontally(css("html, .curtain, {things}"))
}

test "a finger can change pace, and the whole pause card can be read and stays still" {
  set_time_limit(120s)
  (width, height) = each((320, 568), (568, 320), (480, 320), (390, 800), (844, 390), (700, 560))
  tab = new_game(touch_screen: (width, height))
  tap_on_a_device(tab)
  tab.tap("Pause")
  buttons = tab.bounding_boxes(css(".curtain :is(.choice, button)"))
  for pace in ["Lazy Sunday", "Late for work"] {
    tab.tap(pace)
    expect tab.is_checked(pace) and tab.is_visible("{pace} from the next step.")
    expect tab.bounding_boxes(css(".curtain :is(.choice, button)")) == buttons
    expect_pause_card_in_full(tab, height)
  }

  tab.tap("Change room")
  expect tab.is_visible("Take this machine apart?")
}

test "the hen's notice doesn't cover the pause card" {
  set_time_limit(120s)
  (width, height) = each((320, 568), (568, 320))
  tab = new_game(touch_screen: (width, height))
  tap_on_a_device(tab)
  wait(20s)
  for target in ["Back up and carry on", "Pause", "Lazy Sunday"] { tab.tap(target) }
  wait(1s)
  expect tab.count(css(".toast")) == 1
  expect_pause_card_in_full(tab, height)
}

test "a pause brings the whole card into view, however far the page had scrolled" {
  set_time_limit(120s)
  (width, height) = each((320, 568), (568, 320))
  tab = new_game(room: "Hotel", touch_screen: (width, height))
  tap_on_a_device(tab)
  tab.scroll_by(css(".stage"), 0.0, each(40.0, 120.0, 500.0))
  wait(1s)
  expect tab.bounding_box(css(".page")).y < 0.0
  tab.press("p")
  wait(1s)
  expect_pause_card_in_full(tab, height)
}
