// Steps and questions that the page tests share.
import clock { FakeClock }
import test_tabs { BoundingBox, BrowserTab, css, open_blank_tab, open_tab, wait }
import time
import ./sharing { Copier }

// It's muted, since sound needs a real browser, which is much slower than the simulated one.
pub fn new_game(room: Str = "Cottage", pace: Str = "Weekday") -> BrowserTab {
  tab = open_tab("/")
  tab.set_frame_rate(10)
  if tab.attribute("Mute", "aria-pressed") == "false" { tab.click("Mute") }
  tab.click(room)
  tab.click(pace)
  tab.click("Set off the alarm")
  tab
}

// The same on a touch screen, whose buttons are larger.
pub fn touch_game(
  width: Int,
  height: Int,
  room: Str = "Cottage",
  pace: Str = "Weekday",
) -> BrowserTab {
  tab = open_blank_tab()
  tab.add_touch_screen()
  tab.resize(width, height)
  tab.visit("/")
  tab.set_frame_rate(10)
  for target in ["Mute", room, pace, "Set off the alarm"] {
    // Two taps that come too close together count as a double tap.
    wait(1s)
    tab.tap(target)
  }

  tab
}

// Plays the letters of a machine's code with the keyboard, and waits for each part to fire.
pub fn play(tab: BrowserTab, letters: Str) {
  for letter in letters.bytes {
    for _ in 'a'..letter { tab.press("right") }
    tab.press("space")
    wait(900ms)
  }
}

pub fn step_count(tab: BrowserTab) -> Text { tab.texts(css(".step-count")).join("") }

pub fn devices(tab: BrowserTab) -> Int { tab.count(css(".machine .part")) }

pub fn lit_offer(tab: BrowserTab) -> Text? {
  tab.attribute(css(".offer[aria-current=true]"), "aria-label")
}

// Steers the reel to the card whose description begins with these words.
pub fn light(tab: BrowserTab, words: Str) {
  for _ in offers(tab) {
    tab.press("right")
    if (lit_offer(tab) else "").starts_with(words) { return }
  }

  panic("no card says {words}")
}

pub fn time_left(tab: BrowserTab) -> Text? { tab.attribute(css("meter"), "value") }

// The machine is still running one frame before this much time has passed, and not one frame after.
pub fn expect_stall_after(tab: BrowserTab, time: Duration) {
  wait(time - 100ms)
  expect headline(tab) == ""
  wait(200ms)
  expect headline(tab) == "The machine stalled"
}

// Waits for the mallet to fall, and skips the replay.
pub fn expect_win(tab: BrowserTab, help: Str) {
  wait(3s)
  tab.click("Skip")
  expect tab.texts(css(".explanation")) == ["The egg cracked on exactly the fortieth step, {help}."]
}

pub fn offers(tab: BrowserTab) -> List<Text> { tab.texts(css(".offer strong")) }

pub fn headline(tab: BrowserTab) -> Text { tab.texts(css(".dock h2")).join("") }

// A small phone, a phone each way up, a tablet and a laptop.
pub const screen_sizes: List<(Int, Int)> = [
  (320, 568), (360, 700), (844, 390), (820, 1180), (1024, 640),
]

pub fn holds(outer: BoundingBox, inner: BoundingBox) -> Bool {
  outer.x <= inner.x
    and outer.y <= inner.y
    and inner.x + inner.width <= outer.x + outer.width
    and inner.y + inner.height <= outer.y + outer.height
}

pub fn are_apart(boxes: [BoundingBox]) -> Bool {
  boxes.all(box => boxes.count(other => other.overlaps(box)) == 1)
}

pub fn window_of(width: Int, height: Int) -> BoundingBox {
  BoundingBox { x: 0.0, y: 0.0, width: F64(width), height: F64(height) }
}

// At every size, each panel, question and notice has room for all that's in it.
pub fn expect_nothing_spills(tab: BrowserTab) {
  for (width, height) in screen_sizes {
    tab.resize(width, height)
    for box in ["html", ".masthead", ".dock", ".aside", ".curtain", "dialog", ".toast"] {
      expect tab.count(css(box)) == 0 or not tab.overflows_horizontally(css(box))
    }
  }
}

// Each of the top bar's counts is on one line, inside the bar and the window, and clear of the
// rest.
pub fn expect_counts_in_full(tab: BrowserTab, width: Int) {
  bar = tab.bounding_box(css(".masthead"))
  for box in tab.bounding_boxes(css(".tally p")) {
    expect box.height < 36.0
    expect max(bar.y, 0.0) <= box.y and box.y + box.height <= bar.y + bar.height
    expect 0.0 <= box.x and box.x + box.width <= F64(width)
    expect tab.bounding_boxes(css(".masthead :is(h1, p, .beads, button)"))
        .count(other => other.overlaps(box))
      == 1
  }

  expect not tab.overflows_horizontally(css("html, .masthead, .tally, .tally p, .beads"))
}

// The letters for a whole machine in the cottage.
pub const winning_letters = "aabfddaaabacadacccdegcbadeabcaaffejacea"

// Another, for which the hen sees no way on after the first four letters.
pub const unlikely_letters = "befcaecbaacbcaabdfddcgbbdbdfadgcacdfcda"

// Three parrots and three trumpets in a row, and then an onion that drips on the egg's stand.
pub const hasty_letters = "aaaaaaa"

// The title screen, with the hotel chosen. It's muted, as in `new_game`.
pub fn at_hotel(pace: Str = "Weekday") -> BrowserTab {
  tab = open_tab("/")
  tab.set_frame_rate(10)
  if tab.attribute("Mute", "aria-pressed") == "false" { tab.click("Mute") }
  tab.click("Hotel")
  tab.click(pace)
  tab
}

// The title screen has this hotel room chosen, and shows it with only its alarm.
pub fn expect_chosen(tab: BrowserTab, number: Int) {
  expect tab.is_checked("Hotel") and tab.value("Room number") == "{number}"
  expect tab.name_of(css(".stage")) == "Hotel room {number}, with a machine of 1 device"
  expect tab.count(css(".stage .part")) == 1
  expect tab.attribute(css(".stage .part"), "data-device") == "alarm_clock"
}

// Bolts on the hen's picks up to this step, and asks her only when her tracks have run out.
pub fn follow_hen(tab: BrowserTab, until: Int = 40) {
  lit_pick = css(".offer.advised[aria-current=true]")
  while tab.count(css(".machine .part")) < until {
    if tab.count(css(".hen-tracks")) == 0 { tab.press("h") }
    for _ in offers(tab) {
      if tab.count(lit_pick) == 0 { tab.press("right") }
    }

    expect tab.count(lit_pick) == 1
    play(tab, "a")
  }
}

pub fn hotel_card(tab: BrowserTab) -> Text { tab.texts(css(".venues small"))[3] }

pub fn clock_at(moment: Str) -> FakeClock {
  FakeClock { ms: (time.parse(moment) else panic("not a moment")).ms() }
}

pub data RefusingCopier {}

pub RefusingCopier is Copier {
  fn put(self, _text: Str) -> Copier.put { :refused }
}

// The hen's machine for room 500.
pub const room_500_letters = "bacabaabcaaaccefgabacdfbceefdaceaaeacca"
