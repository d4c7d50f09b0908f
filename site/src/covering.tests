// While there's a choice to make, nothing covers a button or a card.
import test_tabs { BrowserTab, css, wait }
import ./helpers { are_apart, holds, play, step_count, touch_game, window_of }

with test_tabs

const lit_card = ".offer[aria-current=true]"

// Taps the middle of the target's width, this many pixels below its top.
fn tap_at(tab: BrowserTab, target: Str, y: F64) {
  tab.finger_down(target, tab.bounding_box(target).width / 2.0, y)
  tab.finger_up()
}

test "on a phone on its side, the buttons are apart, and a tap on the big one only bolts" {
  set_time_limit(120s)
  (width, height) = each((740, 280), (667, 300), (568, 320))
  tab = touch_game(width, height, pace: "Lazy Sunday")
  play(tab, "bef")
  boxes = tab.bounding_boxes(css(".controls button, {lit_card}"))
  expect boxes.size == 4 and are_apart(boxes)
  expect boxes.all(
    box => holds(window_of(width, height), box) and holds(tab.bounding_box(css(".dock")), box)
  )

  big = tab.bounding_box("Bolt it on")
  tap_at(tab, "Bolt it on", each(big.height / 2.0, big.height - 5.0))
  wait(900ms)
  expect step_count(tab) == "Step 5 of 40" and tab.count(css(".hen-tracks, dialog")) == 0
  expect tab.attribute(css(".machine .running"), "data-device") == "bellows"
}
