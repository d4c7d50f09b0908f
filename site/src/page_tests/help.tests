// Unbolting, asking the hen and recovering a lost game.
import test_tabs { css, wait }
import ../rules/samples { hasty_letters }
import ./helpers {
  devices, expect_win, headline, light, light_hens_pick, lit_offer, new_game, play, step_count,
}

with test_tabs

test "unbolting gives back the step, the squares and the stock" {
  tab = new_game()
  expect tab.is_disabled("Unbolt")
  play(tab, "e")
  expect tab.texts(css(".bin[data-device=cat] b")) == ["2"]
  tab.press("backspace")
  expect step_count(tab) == "Step 1 of 40" and devices(tab) == 1
  expect tab.texts(css(".bin[data-device=cat] b")) == ["3"]
  expect tab.texts(css(".free-squares")) == ["96 squares free"]
  tab.press("backspace")
  expect devices(tab) == 1
}

test "a part can be unbolted before the action reaches it" {
  tab = new_game()
  play(tab, "a")
  tab.press("space")
  tab.click("Unbolt")
  wait(1s)
  expect step_count(tab) == "Step 2 of 40" and devices(tab) == 2
}

test "the hen lights her pick and leaves five tracks, which go if she's ignored" {
  tab = new_game()
  tab.click("Ask the hen")
  expect tab.texts(css(".hen-tracks")) == ["2", "3", "4", "5", "6"]
  expect (lit_offer(tab) else "").ends_with("Hen's pick")
  play(tab, "a")
  expect tab.count(css(".hen-tracks")) == 4 and tab.count(css(".advised")) == 1
  tab.press("h")
  tab.press("right")
  tab.press("space")
  expect tab.count(css(".hen-tracks")) == 0
}

test "when the hen sees no way, the clock stops while she asks about backing up" {
  tab = new_game()
  play(tab, hasty_letters)
  tab.press("h")
  wait(60s)
  tab.click("Carry on regardless")
  expect step_count(tab) == "Step 8 of 40" and headline(tab) == ""

  tab.press("h")
  tab.click("Back up to step 6")
  expect step_count(tab) == "Step 6 of 40" and tab.count(css(".hen-tracks")) == 5
}

test "a stalled machine carries on from where it stopped" {
  tab = new_game()
  play(tab, "a")
  wait(20s)
  tab.click("Back up and carry on")
  expect tab.is_visible("The hen has set it going again from step 2.")
  expect step_count(tab) == "Step 2 of 40" and headline(tab) == ""
}

test "an early crack can be mended, and the hen then leads all the way to breakfast" {
  set_time_limit(120s)
  tab = new_game()
  play(tab, hasty_letters + "a")
  wait(3s)
  tab.click("Back up and carry on")
  tab.click("Back up to step 6")
  expect tab.count(css(".egg.cracked")) == 0 and step_count(tab) == "Step 6 of 40"
  for _ in 6..40 {
    tab.press("h")
    play(tab, "a")
  }

  expect_win(tab, "with 35 helping hands")
}

test "the hen's tracks aren't carried into a new game, where they'd be a free help" {
  tab = new_game()
  tab.click("Ask the hen")
  expect tab.count(css(".hen-tracks")) == 5
  tab.click("Pause")
  tab.click("Start over")
  expect tab.count(css(".hen-tracks, .advised")) == 0
}

test "during a pause, nothing is unbolted, advised or steered" {
  pace = each("Lazy Sunday", "Weekday")
  tab = new_game(pace: pace)
  play(tab, "a")
  lit = lit_offer(tab)
  tab.click("Pause")
  expect tab.is_disabled("Unbolt")
  tab.press_in("Ask the hen", "enter")
  card = "Embers, sends a spark right, 3 left"
  if pace == "Lazy Sunday" {
    tab.hover(card)
    tab.click(card)
  } else {
    tab.click("Carry on")
  }

  expect lit_offer(tab) == lit and lit != card and tab.count(css(".hen-tracks")) == 0
  expect devices(tab) == 2
}

test "the hen says nothing until the part that was bolted on has fired" {
  tab = new_game()
  tab.press("space")
  tab.press("h")
  expect step_count(tab) == "Step 1 of 40" and tab.count(css(".hen-tracks")) == 0
}

test "each of the hen's tracks marks the squares where her pick for that step lands" {
  tab = new_game()
  tab.click("Ask the hen")
  marks = List.filled_by(5, i => {
    track = css(".hen-tracks:nth-child({i + 1} of .hen-tracks) rect")
    (x, y) = (tab.attribute(track, "x") else "", tab.attribute(track, "y") else "")
    "translate({(x.to_int() else panic("no x")) - 6} {(y.to_int() else panic("no y")) - 6})"
  })

  for i, mark in marks {
    light_hens_pick(tab)
    play(tab, "a")
    expect tab.attribute(css(".step-number", text: "{i + 2}"), "transform") == mark
  }
}

// Her search finds no way from step 4 here, so she can keep it only by remembering her route.
test "one wrong turn off the hen's route costs only that turn, whether she's asked or it stalls" {
  set_time_limit(120s)
  tab = new_game(room: "Bookshop")
  play(tab, "heaacbiadbca")
  tab.click("Ask the hen")
  tab.click("Back up to step 5")
  tab.click("Unbolt")
  light(tab, "Embers, sends a spark up")
  play(tab, "a")

  // Declining doesn't make her forget it.
  for _ in 0..each(0, 2) {
    tab.click("Ask the hen")
    expect tab.is_visible("She knows one from step 4.")
    tab.click("Carry on regardless")
  }

  wait(20s)
  tab.click("Back up and carry on")
  tab.click("Back up to step 4")
  expect step_count(tab) == "Step 4 of 40"
}
