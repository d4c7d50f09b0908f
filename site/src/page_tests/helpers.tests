// Steps and questions that the page tests share.
import clock { FakeClock }
import test_tabs { BoundingBox, BrowserTab, css, open_blank_tab, wait }
import time
import ../sharing { Copier }

pub const lit_card = ".offer[aria-current=true]"

// The title screen, with a room and a pace chosen. It's muted, since sound needs a real browser,
// which is much slower than the simulated one. A touch screen is given by its width and height, and
// has larger buttons.
pub fn title_screen(
  room: Str = "Cottage",
  pace: Str = "Weekday",
  touch_screen: (Int, Int)? = none,
) -> BrowserTab {
  tab = open_blank_tab()
  if touch_screen is some((width, height)) {
    tab.add_touch_screen()
    tab.resize(width, height)
  }

  tab.visit("/")
  tab.set_frame_rate(10)
  by_touch = touch_screen is not none
  if not is_muted(tab) { choose(tab, "Mute", by_touch) }
  choose(tab, room, by_touch)
  choose(tab, pace, by_touch)
  tab
}

// The same, once the alarm has been set off.
pub fn new_game(
  room: Str = "Cottage",
  pace: Str = "Weekday",
  touch_screen: (Int, Int)? = none,
) -> BrowserTab {
  tab = title_screen(room: room, pace: pace, touch_screen: touch_screen)
  choose(tab, "Set off the alarm", touch_screen is not none)
  tab
}

fn choose(tab: BrowserTab, target: Str, by_touch: Bool) {
  if by_touch { tap_afresh(tab, target) } else { tab.click(target) }
}

// Two taps that come too close together count as a double tap.
pub fn tap_afresh(tab: BrowserTab, target: Str) {
  wait(1s)
  tab.tap(target)
}

pub fn is_muted(tab: BrowserTab) -> Bool { tab.attribute("Mute", "aria-pressed") == "true" }

// Presses a button that takes the machine apart, and agrees to that.
pub fn clear_room(tab: BrowserTab, button: Str) {
  tab.click(button)
  tab.click("Take it apart")
}

// Plays the letters of a machine's code with the keyboard, and waits for each part to fire.
pub fn play(tab: BrowserTab, letters: Str) {
  for letter in letters.bytes {
    for _ in 'a'..letter { tab.press("right") }
    tab.press("space")
    wait(900ms)
  }
}

pub fn change_pace(tab: BrowserTab, pace: Str) {
  tab.press("p")
  tab.click(pace)
  tab.click("Carry on")
}

pub fn step_count(tab: BrowserTab) -> Text { tab.texts(css(".step-count")).join("") }

pub fn devices(tab: BrowserTab) -> Int { tab.count(css(".machine .part")) }

pub fn lit_offer(tab: BrowserTab) -> Text? { tab.attribute(css(lit_card), "aria-label") }

// Steers the reel to the card whose description begins with these words.
pub fn light(tab: BrowserTab, words: Str) {
  for _ in offers(tab) {
    tab.press("right")
    if (lit_offer(tab) else "").starts_with(words) { return }
  }

  panic("no card says {words}")
}

pub fn time_left(tab: BrowserTab) -> Text? { tab.attribute(css("meter"), "value") }

// The machine is still running one frame before this much time has passed, and not one frame after.
pub fn expect_stall_after(tab: BrowserTab, time: Duration) {
  wait(time - 100ms)
  expect headline(tab) == ""
  wait(200ms)
  expect headline(tab) == "The machine stalled"
}

// Waits for the mallet to fall, and skips the replay.
pub fn expect_win(tab: BrowserTab, help: Str) {
  wait(3s)
  tab.click("Skip")
  expect headline(tab) == "Breakfast is served!"
  expect tab.texts(css(".explanation")) == ["The egg cracked on exactly the fortieth step, {help}."]
}

pub fn offers(tab: BrowserTab) -> List<Text> { tab.texts(css(".offer strong")) }

pub fn headline(tab: BrowserTab) -> Text { tab.texts(css(".dock h2")).join("") }

// A small phone, a phone each way up, a tablet and a laptop.
pub const screen_sizes: List<(Int, Int)> = [
  (320, 568), (360, 700), (844, 390), (820, 1180), (1024, 640),
]

pub fn holds(outer: BoundingBox, inner: BoundingBox) -> Bool {
  outer.x <= inner.x
    and outer.y <= inner.y
    and inner.x + inner.width <= outer.x + outer.width
    and inner.y + inner.height <= outer.y + outer.height
}

pub fn are_apart(boxes: [BoundingBox]) -> Bool {
  boxes.all(box => boxes.count(other => other.overlaps(box)) == 1)
}

pub fn window_of(width: Int, height: Int) -> BoundingBox {
  BoundingBox { x: 0.0, y: 0.0, width: F64(width), height: F64(height) }
}

// At every size, each panel, question and notice has room for all that's in it.
pub fn expect_nothing_spills(tab: BrowserTab) {
  for (width, height) in screen_sizes {
    tab.resize(width, height)
    for box in ["html", ".masthead", ".dock", ".aside", ".curtain", "dialog", ".toast"] {
      expect tab.count(css(box)) == 0 or not tab.overflows_horizontally(css(box))
    }
  }
}

// Each of the top bar's counts is on one line, inside the bar and the window, and clear of the
// rest.
pub fn expect_counts_in_full(tab: BrowserTab, width: Int) {
  bar = tab.bounding_box(css(".masthead"))
  for box in tab.bounding_boxes(css(".tally p")) {
    expect box.height < 36.0
    expect max(bar.y, 0.0) <= box.y and box.y + box.height <= bar.y + bar.height
    expect 0.0 <= box.x and box.x + box.width <= F64(width)
    expect tab.bounding_boxes(css(".masthead :is(h1, p, .beads, button)"))
        .count(other => other.overlaps(box))
      == 1
  }

  expect not tab.overflows_horizontally(css("html, .masthead, .tally, .tally p, .beads"))
}

// The title screen has this hotel room chosen, and shows it with only its alarm.
pub fn expect_chosen(tab: BrowserTab, number: Int) {
  expect tab.is_checked("Hotel") and tab.value("Room number") == "{number}"
  expect tab.name_of(css(".stage")) == "Hotel room {number}, with a machine of 1 device"
  expect devices(tab) == 1
  expect tab.attribute(css(".stage .part"), "data-device") == "alarm_clock"
}

pub fn light_hens_pick(tab: BrowserTab) {
  lit_pick = css("{lit_card}.advised")
  for _ in offers(tab) {
    if tab.count(lit_pick) == 0 { tab.press("right") }
  }

  expect tab.count(lit_pick) == 1
}

// Bolts on the hen's picks up to this step, and asks her only when her tracks have run out.
pub fn follow_hen(tab: BrowserTab, until: Int = 40) {
  while devices(tab) < until {
    if tab.count(css(".hen-tracks")) == 0 { tab.press("h") }
    light_hens_pick(tab)
    play(tab, "a")
  }
}

// Every record that the title screen shows after a reload, at any pace, outside the hotel.
pub fn records(tab: BrowserTab) -> List<Text> {
  tab.reload()
  var found = List<Text>()
  for pace in ["Lazy Sunday", "Weekday", "Late for work"] {
    tab.click(pace)
    blurbs = tab.texts(css(".choice small"))
    for i, room in ["Cottage", "Bookshop", "Houseboat"] {
      if blurbs[i].contains("Served") { found.push("{room}, {pace}: {blurbs[i]}") }
    }
  }

  found
}

pub fn hotel_card(tab: BrowserTab) -> Text { tab.texts(css(".venues small"))[3] }

pub fn clock_at(moment: Str) -> FakeClock {
  FakeClock { ms: (time.parse(moment) else panic("not a moment")).ms() }
}

pub data RefusingCopier {}

pub RefusingCopier is Copier {
  fn put(self, _text: Str) -> Copier.put { :refused }
}
