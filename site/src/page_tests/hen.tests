// The hen's tracks and her question, and what declining leaves.
import test_tabs { css, wait }
import ../rules/samples { hasty_letters, unlikely_letters }
import ./helpers {
  devices, expect_win, headline, light, light_hens_pick, lit_card, lit_offer, new_game, play,
  step_count, time_left,
}

with test_tabs

test "the hen lights her pick and leaves five tracks, which go if she's ignored" {
  tab = new_game()
  tab.click("Ask the hen")
  expect tab.texts(css(".hen-tracks")) == ["2", "3", "4", "5", "6"]
  expect (lit_offer(tab) else "").ends_with("Hen's pick")
  play(tab, "a")
  expect tab.count(css(".hen-tracks")) == 4 and tab.count(css(".advised")) == 1
  tab.press("h")
  tab.press("right")
  tab.press("space")
  expect tab.count(css(".hen-tracks")) == 0
}

test "each of the hen's tracks marks the squares where her pick for that step lands" {
  tab = new_game()
  tab.click("Ask the hen")
  marks = List.filled_by(5, i => {
    track = css(".hen-tracks:nth-child({i + 1} of .hen-tracks) rect")
    (x, y) = (tab.attribute(track, "x") else "", tab.attribute(track, "y") else "")
    "translate({(x.to_int() else panic("no x")) - 6} {(y.to_int() else panic("no y")) - 6})"
  })

  for i, mark in marks {
    light_hens_pick(tab)
    play(tab, "a")
    expect tab.attribute(css(".step-number", text: "{i + 2}"), "transform") == mark
  }
}

test "the hen says nothing until the part that was bolted on has fired" {
  tab = new_game()
  tab.press("space")
  tab.press("h")
  expect step_count(tab) == "Step 1 of 40" and tab.count(css(".hen-tracks")) == 0
}

test "the hen's tracks aren't carried into a new game, where they'd be a free help" {
  tab = new_game()
  tab.click("Ask the hen")
  expect tab.count(css(".hen-tracks")) == 5
  tab.click("Pause")
  tab.click("Start over")
  expect tab.count(css(".hen-tracks, .advised")) == 0
}

test "when the hen sees no way, the clock stops while she asks about backing up" {
  tab = new_game()
  play(tab, hasty_letters)
  tab.press("h")
  wait(60s)
  tab.click("Carry on regardless")
  expect step_count(tab) == "Step 8 of 40" and headline(tab) == ""

  tab.press("h")
  tab.click("Back up to step 6")
  expect step_count(tab) == "Step 6 of 40" and tab.count(css(".hen-tracks")) == 5
}

// Her search finds no way from step 4 here, so she can keep it only by remembering her route.
test "one wrong turn off the hen's route costs only that turn, whether she's asked or it stalls" {
  set_time_limit(120s)
  tab = new_game(room: "Bookshop")
  play(tab, "heaacbiadbca")
  tab.click("Ask the hen")
  tab.click("Back up to step 5")
  tab.click("Unbolt")
  light(tab, "Embers, sends a spark up")
  play(tab, "a")

  // Declining doesn't make her forget it.
  for _ in 0..each(0, 2) {
    tab.click("Ask the hen")
    expect tab.is_visible("She knows one from step 4.")
    tab.click("Carry on regardless")
  }

  wait(20s)
  tab.click("Back up and carry on")
  tab.click("Back up to step 4")
  expect step_count(tab) == "Step 4 of 40"
}

test "declining changes nothing that's shown, however the card came to be lit" {
  set_time_limit(120s)
  tab = new_game()
  play(tab, unlikely_letters[..4])
  wait(3s)
  lit_by = each("flicking", "steering", "pointing")
  if lit_by == "steering" { tab.press("left") }
  if lit_by == "pointing" {
    tab.point_at("Embers, sends a spark right, 2 left", 40.0, 40.0)
  }

  before = (tab.screen(), lit_offer(tab), time_left(tab))
  tab.press("h")
  wait(20s)
  if each(false, true) { tab.press("escape") } else { tab.click("Carry on regardless") }
  expect (tab.screen(), lit_offer(tab), time_left(tab)) == before
}

test "a route that's declined leaves no tracks, and doesn't replace the ones she left before" {
  tab = new_game()
  has_asked_before = each(false, true)
  play(tab, unlikely_letters[..3])
  if has_asked_before { tab.press("h") }
  light(tab, "Bellows, sends a puff up")
  play(tab, "a")
  tab.press("h")
  tab.click("Carry on regardless")
  tab.click("Unbolt")
  expect tab.count(css(".hen-tracks")) == if has_asked_before { 5 } else { 0 }
}

test "her tracks outlast a loss that's carried on from regardless, and each answer is one help" {
  set_time_limit(120s)
  tracks: List<Text> = ["5", "6", "7", "8", "9"]
  tab = new_game()
  play(tab, unlikely_letters[..3])
  tab.press("h")
  expect tab.texts(css(".hen-tracks")) == tracks
  light(tab, "Bellows, sends a puff up")
  expect tab.count(css("{lit_card}.advised")) == 0
  play(tab, "a")
  wait(20s)
  tab.click("Back up and carry on")
  tab.click("Carry on regardless")
  expect step_count(tab) == "Step 5 of 40" and tab.count(css(".hen-tracks")) == 0
  tab.click("Unbolt")
  expect tab.texts(css(".hen-tracks")) == tracks
  play(tab, unlikely_letters[3..])
  expect_win(tab, "with 3 helping hands")
}

test "while she asks, no key pauses, unbolts, steers or asks again" {
  tab = new_game()
  play(tab, unlikely_letters[..4])
  wait(2s)
  before = (lit_offer(tab), time_left(tab))
  for key in ["h", "p", "backspace", "h", "right"] { tab.press(key) }
  wait(30s)
  expect tab.is_visible("She knows one from step 4.")
  tab.press("escape")
  expect tab.count(css(".curtain, dialog")) == 0 and devices(tab) == 5
  expect (lit_offer(tab), time_left(tab)) == before
}

test "when she has nothing to ask, the clock starts again without missing a frame" {
  tab = new_game(pace: "Late for work")
  play(tab, "a")
  tab.press("h")
  expect time_left(tab) == "100"

  // Seven offers allow 6.6 seconds.
  wait(3300ms)
  expect time_left(tab) == "50"
}
