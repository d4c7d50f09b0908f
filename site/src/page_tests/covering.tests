// While there's a choice to make, nothing covers a button or a card.
import test_tabs { BrowserTab, css, wait }
import ./helpers {
  RefusingCopier, are_apart, devices, holds, lit_card, new_game, play, step_count, window_of,
}
import ../sharing { Copier }

with test_tabs

// Taps the middle of the target's width, this many pixels below its top.
fn tap_at(tab: BrowserTab, target: Str, y: F64) {
  tab.finger_down(target, tab.bounding_box(target).width / 2.0, y)
  tab.finger_up()
}

test "on a phone on its side, the buttons are apart, and a tap on the big one only bolts" {
  set_time_limit(120s)
  (width, height) = each((740, 280), (667, 300), (568, 320))
  tab = new_game(pace: "Lazy Sunday", touch_screen: (width, height))
  play(tab, "bef")
  boxes = tab.bounding_boxes(css(".controls button, {lit_card}"))
  expect boxes.size == 4 and are_apart(boxes)
  expect boxes.all(
    box => holds(window_of(width, height), box) and holds(tab.bounding_box(css(".dock")), box)
  )

  big = tab.bounding_box("Bolt it on")
  tap_at(tab, "Bolt it on", each(big.height / 2.0, big.height - 5.0))
  wait(900ms)
  expect step_count(tab) == "Step 5 of 40" and tab.count(css(".hen-tracks, dialog")) == 0
  expect tab.attribute(css(".machine .running"), "data-device") == "bellows"
}

// These fall on each side of every size at which the layout changes.
const widths = [320, 390, 540, 568, 890, 900, 1280]
const heights = [200, 280, 320, 360, 370, 540, 550, 730, 800]

// The reel stands for its cards, since it cuts off those that don't fit.
const choosing_things = ":is(.masthead, .dock) button:not(.offer), .reel, .mark, .time-left"

const touch_or_mouse: List<(Int, Int)?> = [(1280, 800), none]

fn sizes_where(tab: BrowserTab, is_wrong: fn() -> Bool) -> List<Text> {
  var found = List<Text>()
  for width in widths {
    for height in heights {
      tab.resize(width, height)
      if is_wrong() { found.push("{width}x{height}") }
    }
  }

  found
}

test "at any size, by touch or by mouse, no button covers a button, a card, a mark or the time" {
  set_time_limit(120s)
  tab = new_game(touch_screen: each(touch_or_mouse))
  play(tab, "bc")
  expect tab.count(css(choosing_things)) == 22
  expect sizes_where(tab, () => not are_apart(tab.bounding_boxes(css(choosing_things)))) == []
}

const hens_notice = "The hen has set it going again from step 2."

fn stall_and_carry_on(tab: BrowserTab) {
  wait(9s)
  tab.tap("Back up and carry on")
  expect step_count(tab) == "Step 2 of 40" and tab.is_visible(hens_notice)
}

test "on a phone, the hen's notice can be read, and the lit card can be tapped while it shows" {
  set_time_limit(120s)
  (width, height) = each((844, 390), (568, 320), (740, 280), (390, 664), (320, 568))
  tab = new_game(pace: "Late for work", touch_screen: (width, height))
  play(tab, "b")
  stall_and_carry_on(tab)
  wait(600ms)
  notice = tab.bounding_box(css(".toast"))
  expect are_apart(tab.bounding_boxes(css(choosing_things)) + [notice])
  expect holds(window_of(width, height), notice) and holds(tab.bounding_box(css(".toasts")), notice)
  expect not tab.overflows_horizontally(css("html, .toast"))

  tap_at(tab, css(lit_card), tab.bounding_box(css(lit_card)).height / 4.0)
  expect devices(tab) == 3
}

// Each link that isn't copied leaves a notice that stays, and then the hen adds hers.
fn game_with_many_notices(touch_screen: (Int, Int)?) -> BrowserTab {
  tab = new_game(room: "Hotel", touch_screen: touch_screen)
  play(tab, "a")
  wait(20s)
  for _ in 0..6 { tab.press_in("Invite a friend", "enter") }
  tab.press_in("Back up and carry on", "enter")
  expect tab.count(css(".toast")) == 7 and tab.is_enabled("Bolt it on")
  tab
}

fn is_covered_by_notices(tab: BrowserTab) -> Bool {
  notices = tab.bounding_box(css(".toasts"))
  tab.bounding_boxes(css(choosing_things)).any(box => box.overlaps(notices))
}

test "at any size, no pile of notices covers a button, a card, a mark or the time"
    with Copier = RefusingCopier {} {
  set_time_limit(120s)
  tab = game_with_many_notices(touch_screen: each(touch_or_mouse))
  expect sizes_where(tab, () => is_covered_by_notices(tab)) == []
}

test "nor does it cover one as the page scrolls, with the hotel's top bar staying in view"
    with Copier = RefusingCopier {} {
  set_time_limit(120s)
  tab = game_with_many_notices(touch_screen: (1280, 800))
  for (width, height) in [(320, 568), (480, 500), (568, 320), (900, 550)] {
    tab.resize(width, height)
    for _ in 0..6 {
      tab.scroll_by("Mute", 0.0, 60.0)
      wait(100ms)
      expect not is_covered_by_notices(tab)
    }

    expect tab.bounding_box(css(".page")).y < 0.0
  }
}
