// The page at the sizes of a phone, a tablet and a laptop, where nothing may spill or be covered.
import test_tabs { BrowserTab, css, open_tab, wait }
import ../rules/samples { hasty_letters }
import ../sharing { Copier }
import ./helpers {
  RefusingCopier, are_apart, clear_room, devices, expect_counts_in_full, expect_nothing_spills,
  follow_hen, holds, lit_card, new_game, offers, play, screen_sizes, step_count, tap_afresh,
  title_screen, window_of,
}

with test_tabs

fn is_on_screen(tab: BrowserTab, target: Str, height: Int) -> Bool {
  box = tab.bounding_box(target)
  box.y >= 0.0 and box.y + box.height <= F64(height) and not tab.overflows_horizontally(css("html"))
}

test "the room and the main button are in view together, without scrolling" {
  set_time_limit(120s)
  (width, height) = each((360, 700), (844, 390), (820, 1180), (1024, 640))
  tab = new_game()
  tab.resize(width, height)
  play(tab, "a")
  expect is_on_screen(tab, css(".stage"), height) and is_on_screen(tab, "Bolt it on", height)
  wait(16s)
  expect is_on_screen(tab, "Back up and carry on", height)
  clear_room(tab, "Change room or pace")
  expect is_on_screen(tab, "Set off the alarm", height)
}

test "nothing spills out of its box, on any screen" {
  set_time_limit(120s)
  expect_nothing_spills(open_tab("/?machine=broken"))
  tab = new_game(pace: "Late for work")
  play(tab, hasty_letters)
  tab.press("p")
  expect_nothing_spills(tab)
  tab.press("p")
  tab.press("h")
  expect_nothing_spills(tab)
  tab.click("Carry on regardless")
  wait(5s)
  expect_nothing_spills(tab)
  tab.click("Watch the replay")
  wait(3s)
  expect_nothing_spills(tab)
  tab.click("Skip")
  tab.click("Back up and carry on")
  expect_nothing_spills(tab)
  tab.click("Back up to step 6")
  expect_nothing_spills(tab)
}

test "the top bar's counts can be read in full, however the phone is held" {
  set_time_limit(120s)
  tab = new_game(pace: "Lazy Sunday")
  play(tab, "a")
  for (width, height) in [(320, 568), (480, 320), (568, 320), (700, 560), (844, 390), (1024, 640)] {
    tab.resize(width, height)
    expect tab.texts(css(".tally p")) == ["Step 2 of 40", "95 squares free"]
    expect_counts_in_full(tab, width)
  }
}

test "the hotel's title screen fits, and a finger can choose a room there" {
  set_time_limit(120s)
  tab = title_screen(room: "Hotel")
  expect_nothing_spills(tab)
  for (width, height) in [(320, 568), (568, 320), (1024, 640)] {
    tab.resize(width, height)
    for entry in ["0", "999"] {
      tab.type("Room number", entry)
      for target in [css(".stage"), "Room number", css("#room-notice"), "Set off the alarm"] {
        expect is_on_screen(tab, target, height)
      }
    }

    expect not tab.overflows_horizontally(css(".dock, .choice, .reception"))
    tab.tap("Today's room")
    expect tab.value("Room number") == "60"
  }
}

test "on a small phone, room 999 can be won with its number and the counts always in full" {
  set_time_limit(5m)
  (width, height) = each((320, 568), (568, 320))
  tab = title_screen(room: "Hotel", pace: "Lazy Sunday")
  tab.resize(width, height)
  tab.type("Room number", "999")
  tab.tap("Set off the alarm")
  follow_hen(tab, until: 38)
  free = tab.texts(css(".free-squares")).join("")
  expect tab.texts(css(".tally p")) == ["Step 38 of 40", "Room 999", free]
  expect_counts_in_full(tab, width)

  // They're still there after a look at the stockroom.
  tab.focus(css(".bin[data-device=hamster]"))
  expect_counts_in_full(tab, width)
  expect not tab.overflows_horizontally(css(".bin, .bin strong"))

  follow_hen(tab)
  wait(4s)
  expect tab.is_visible("Room 999")
  expect_counts_in_full(tab, width)
  tab.tap("Skip")
  expect tab.is_visible("Room 999")
  expect_counts_in_full(tab, width)
  expect is_on_screen(tab, css(".dock h2"), height) and is_on_screen(tab, "Invite a friend", height)
  tab.tap("Invite a friend")
  expect "{tab.copied() else ""}".ends_with("/?room=999")
}

fn tap_on_a_device(tab: BrowserTab) {
  tap_afresh(tab, "Bolt it on")
  wait(1s)
}

// Each thing on the card is inside the room and the window, and clear of all else.
fn expect_pause_card_in_full(tab: BrowserTab, height: Int) {
  things = ".curtain :is(h2, .choice, p, button)"
  (room, boxes) = (tab.bounding_box(css(".theater")), tab.bounding_boxes(css(things)))
  expect boxes.size == 8
  others = tab.bounding_boxes(css("{things}, .masthead, .dock, .toast"))
  for box in boxes {
    expect max(room.y, 0.0) <= box.y
      and box.y + box.height <= min(room.y + room.height, F64(height))
    expect room.x <= box.x and box.x + box.width <= room.x + room.width
    expect others.count(other => other.overlaps(box)) == 1
  }

  expect not tab.overflows_horizontally(css("html, .curtain, {things}"))
}

test "a finger can change pace, and the whole pause card can be read and stays still" {
  set_time_limit(120s)
  (width, height) = each((320, 568), (568, 320), (480, 320), (390, 800), (844, 390), (700, 560))
  tab = new_game(touch_screen: (width, height))
  tap_on_a_device(tab)
  tab.tap("Pause")
  buttons = tab.bounding_boxes(css(".curtain :is(.choice, button)"))
  for pace in ["Lazy Sunday", "Late for work"] {
    tab.tap(pace)
    expect tab.is_checked(pace) and tab.is_visible("{pace} from the next step.")
    expect tab.bounding_boxes(css(".curtain :is(.choice, button)")) == buttons
    expect_pause_card_in_full(tab, height)
  }

  tab.tap("Change room")
  expect tab.is_visible("Take this machine apart?")
}

test "the hen's notice doesn't cover the pause card" {
  set_time_limit(120s)
  (width, height) = each((320, 568), (568, 320))
  tab = new_game(touch_screen: (width, height))
  tap_on_a_device(tab)
  wait(20s)
  for target in ["Back up and carry on", "Pause", "Lazy Sunday"] { tab.tap(target) }
  wait(1s)
  expect tab.count(css(".toast")) == 1
  expect_pause_card_in_full(tab, height)
}

test "a pause brings the whole card into view, however far the page had scrolled" {
  set_time_limit(120s)
  (width, height) = each((320, 568), (568, 320))
  tab = new_game(room: "Hotel", touch_screen: (width, height))
  tap_on_a_device(tab)
  tab.scroll_by(css(".stage"), 0.0, each(40.0, 120.0, 500.0))
  wait(1s)
  expect tab.bounding_box(css(".page")).y < 0.0
  tab.press("p")
  wait(1s)
  expect_pause_card_in_full(tab, height)
}

const reel_sizes = screen_sizes + [(568, 320), (740, 280), (1280, 700), (1280, 800)]

test "thirteen marks are in view at every size, and big enough to read" {
  set_time_limit(120s)
  tab = new_game()
  play(tab, "bc")
  for (width, height) in reel_sizes {
    tab.resize(width, height)
    boxes = tab.bounding_boxes(css(".mark"))
    chooser = tab.bounding_box(css(".chooser"))
    expect boxes.size == 13 and are_apart(boxes + [tab.bounding_box(css(".reel"))])
    for box in boxes {
      expect holds(chooser, box) and holds(window_of(width, height), box)
      expect box.width >= 16.0 and box.height >= 16.0
    }
  }
}

test "whatever its flag, and at every size, nothing on a card is covered or cut off" {
  set_time_limit(120s)
  (letters, keys, flag) = each(
    ("", "", ""),
    ("", "h", "Hen's pick"),
    ("d", "", "Dead end"),
    (hasty_letters, "", "Too soon"),
  )
  tab = new_game(pace: "Lazy Sunday")
  play(tab, letters)
  for key in ["right", "left"] + keys.words().list() { tab.press(key) }
  expect tab.texts(css("{lit_card} .flag")).join("") == flag

  pieces = css("{lit_card} :is(.offer > svg, .flag, strong, .action, small)")
  for (width, height) in reel_sizes {
    tab.resize(width, height)
    (card, boxes) = (tab.bounding_box(css(lit_card)), tab.bounding_boxes(pieces))
    expect boxes.size == if flag == "" { 4 } else { 5 }
    expect are_apart(boxes) and boxes.all(box => holds(card, box))
    expect holds(tab.bounding_box(css(".reel")), card)
    expect tab.bounding_box(css("{lit_card} > svg")).height >= 40.0
    expect tab.texts(css(".offer .details")).size == offers(tab).size
  }
}

// Taps the middle of the target's width, this many pixels below its top.
fn tap_at(tab: BrowserTab, target: Str, y: F64) {
  tab.finger_down(target, tab.bounding_box(target).width / 2.0, y)
  tab.finger_up()
}

test "on a phone on its side, the buttons are apart, and a tap on the big one only bolts" {
  set_time_limit(120s)
  (width, height) = each((740, 280), (667, 300), (568, 320))
  tab = new_game(pace: "Lazy Sunday", touch_screen: (width, height))
  play(tab, "bef")
  boxes = tab.bounding_boxes(css(".controls button, {lit_card}"))
  expect boxes.size == 4 and are_apart(boxes)
  expect boxes.all(
    box => holds(window_of(width, height), box) and holds(tab.bounding_box(css(".dock")), box)
  )

  big = tab.bounding_box("Bolt it on")
  tap_at(tab, "Bolt it on", each(big.height / 2.0, big.height - 5.0))
  wait(900ms)
  expect step_count(tab) == "Step 5 of 40" and tab.count(css(".hen-tracks, dialog")) == 0
  expect tab.attribute(css(".machine .running"), "data-device") == "bellows"
}

// These fall on each side of every size at which the layout changes.
const widths = [320, 390, 540, 568, 890, 900, 1280]
const heights = [200, 280, 320, 360, 370, 540, 550, 730, 800]

// The reel stands for its cards, since it cuts off those that don't fit.
const choosing_things = ":is(.masthead, .dock) button:not(.offer), .reel, .mark, .time-left"

const touch_or_mouse: List<(Int, Int)?> = [(1280, 800), none]

fn sizes_where(tab: BrowserTab, is_wrong: fn() -> Bool) -> List<Text> {
  var found = List<Text>()
  for width in widths {
    for height in heights {
      tab.resize(width, height)
      if is_wrong() { found.push("{width}x{height}") }
    }
  }

  found
}

test "at any size, by touch or by mouse, no button covers a button, a card, a mark or the time" {
  set_time_limit(120s)
  tab = new_game(touch_screen: each(touch_or_mouse))
  play(tab, "bc")
  expect tab.count(css(choosing_things)) == 22
  expect sizes_where(tab, () => not are_apart(tab.bounding_boxes(css(choosing_things)))) == []
}

const hens_notice = "The hen has set it going again from step 2."

fn stall_and_carry_on(tab: BrowserTab) {
  wait(9s)
  tab.tap("Back up and carry on")
  expect step_count(tab) == "Step 2 of 40" and tab.is_visible(hens_notice)
}

test "on a phone, the hen's notice can be read, and the lit card can be tapped while it shows" {
  set_time_limit(120s)
  (width, height) = each((844, 390), (568, 320), (740, 280), (390, 664), (320, 568))
  tab = new_game(pace: "Late for work", touch_screen: (width, height))
  play(tab, "b")
  stall_and_carry_on(tab)
  wait(600ms)
  notice = tab.bounding_box(css(".toast"))
  expect are_apart(tab.bounding_boxes(css(choosing_things)) + [notice])
  expect holds(window_of(width, height), notice) and holds(tab.bounding_box(css(".toasts")), notice)
  expect not tab.overflows_horizontally(css("html, .toast"))

  tap_at(tab, css(lit_card), tab.bounding_box(css(lit_card)).height / 4.0)
  expect devices(tab) == 3
}

// Each link that isn't copied leaves a notice that stays, and then the hen adds hers.
fn game_with_many_notices(touch_screen: (Int, Int)?) -> BrowserTab {
  tab = new_game(room: "Hotel", touch_screen: touch_screen)
  play(tab, "a")
  wait(20s)
  for _ in 0..6 { tab.press_in("Invite a friend", "enter") }
  tab.press_in("Back up and carry on", "enter")
  expect tab.count(css(".toast")) == 7 and tab.is_enabled("Bolt it on")
  tab
}

fn is_covered_by_notices(tab: BrowserTab) -> Bool {
  notices = tab.bounding_box(css(".toasts"))
  tab.bounding_boxes(css(choosing_things)).any(box => box.overlaps(notices))
}

test "at any size, no pile of notices covers a button, a card, a mark or the time"
    with Copier = RefusingCopier {} {
  set_time_limit(120s)
  tab = game_with_many_notices(touch_screen: each(touch_or_mouse))
  expect sizes_where(tab, () => is_covered_by_notices(tab)) == []
}

test "no pile of notices covers a button or a card as the page scrolls under the hotel's top bar"
    with Copier = RefusingCopier {} {
  set_time_limit(120s)
  tab = game_with_many_notices(touch_screen: (1280, 800))
  for (width, height) in [(320, 568), (480, 500), (568, 320), (900, 550)] {
    tab.resize(width, height)
    for _ in 0..6 {
      tab.scroll_by("Mute", 0.0, 60.0)
      wait(100ms)
      expect not is_covered_by_notices(tab)
    }

    expect tab.bounding_box(css(".page")).y < 0.0
  }
}
