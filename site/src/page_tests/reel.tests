// What the reel offers and bolts on, and its flags and marks.
import test_tabs { BrowserTab, becomes_true, css, wait }
import ../rules/samples { hasty_letters, unlikely_letters, winning_letters }
import ./helpers {
  are_apart, devices, holds, light, lit_card, lit_offer, new_game, offers, play, step_count,
  time_left, window_of,
}

with test_tabs

test "the offers flick past, and a press bolts on the one that's lit" {
  tab = new_game()
  expect lit_offer(tab) == "Parrot, sends a puff right, 3 left"
  wait(1400ms)
  expect lit_offer(tab) == "Parrot, sends a puff up, 3 left"
  expect tab.attribute(css(".next-square"), "transform") == "translate(300 500)"
  wait(3300ms)
  expect lit_offer(tab) == "Cat, sends a roll right, 3 left"
  expect tab.attribute(css(".ghost-part .part"), "data-device") == "cat"

  tab.click("Bolt it on")
  expect tab.count(css(".machine .part[data-device=cat]")) == 1
  expect tab.texts(css(".free-squares")) == ["94 squares free"]
  expect step_count(tab) == "Step 1 of 40"
  wait(900ms)
  expect step_count(tab) == "Step 2 of 40" and tab.count(css(".machine .fired")) == 2
  expect tab.texts(css(".now-running figcaption")) == ["Cat roll"]
  expect Set.of(offers(tab)) == Set.of(["Bellows", "Xylophone", "Dominoes", "Bucket"])
}

test "the arrows steer the reel and stop it flicking" {
  tab = new_game()
  tab.press("left")
  wait(5s)
  expect lit_offer(tab) == "Hamster, sends a spark right and up, 2 left"
  tab.click("Next offer")
  expect lit_offer(tab) == "Parrot, sends a puff right, 3 left"
}

test "a press bolts on the very part that the lit card and the ghost show" {
  tab = new_game()
  play(tab, "b")
  expect offers(tab).size == 9
  for _ in 0..each(0, 4, 10) { tab.press("left") }
  if each(false, true) { tab.hover("Sailboat, sends a roll left, 3 left") }
  name = tab.texts(css("{lit_card} strong"))
  place = tab.attribute(css(".ghost-part g:has(> .contraption)"), "transform")
  expect tab.attribute(css("{lit_card} g:has(> .contraption)"), "transform") == place
  play(tab, "a")
  expect tab.texts(css(".now-running figcaption")).join("").starts_with(name.join(""))
  expect tab.attribute(css(".machine .running g:has(> .contraption)"), "transform") == place
}

test "a double press, or a key that's held down, bolts on one part" {
  tab = new_game()
  tab.double_click("Bolt it on")
  wait(900ms)
  tab.key_down("space")
  wait(900ms)
  tab.key_repeat("space")
  tab.key_up("space")
  expect devices(tab) == 3
}

test "a double press bolts on one part when it comes after a think, too" {
  tab = new_game()
  play(tab, "a")
  wait(5s)
  is_by_key = each(false, true)
  for _ in 0..2 {
    if is_by_key { tab.press("space") } else { tab.click("Bolt it on") }
    wait(200ms)
  }

  expect devices(tab) == 3
}

test "each card says what its device makes and has left, and the meter runs down" {
  tab = new_game()
  play(tab, "aaa")
  expect tab.texts(css("{lit_card} .details > *")) == ["ring", "2 left"]

  // Seven offers allow 15.4 seconds, so three of those are a fifth.
  expect offers(tab).size == 7
  for percent in ["80", "60"] {
    wait(3s)
    expect time_left(tab) == percent
  }
}

test "a card warns of an early crack" {
  tab = new_game()
  play(tab, hasty_letters[..6])
  expect lit_offer(tab) == "Onion, sends a drip right, 3 left. Too soon"
}

test "the cards show the way in over the last few steps" {
  set_time_limit(120s)
  tab = new_game()
  play(tab, winning_letters[..37])
  expect tab.texts(css(".flag")).size == offers(tab).size
  expect tab.count(css(".outlook-on_time")) > 0 and tab.count(css(".outlook-dead_end")) > 0
  while not (lit_offer(tab) else "").ends_with("On time!") { tab.press("right") }

  play(tab, "aa")
  expect becomes_true(5s, () => tab.is_visible("Skip"))
}

test "on a phone, the marks show that there's a winning card at step 38" {
  set_time_limit(120s)
  tab = new_game()
  play(tab, unlikely_letters[..37])
  tab.resize(390, 844)
  expect tab.texts(css(".mark")) == [
    "Xylophone. Dead end",
    "Xylophone. Dead end",
    "Xylophone. Dead end",
    "Bucket. On time!",
    "Bucket. Dead end",
    "Bucket. Dead end",
  ]
  expect tab.bounding_boxes(css(".mark")).all(box => holds(window_of(390, 844), box))

  light(tab, "Bucket, sends a pull left, 3 left")
  wait(300ms)
  expect tab.texts(css(".mark[aria-current=true]")) == ["Bucket. On time!"]
  words = css("{lit_card} :is(.flag, .action, small)")
  expect tab.texts(words) == ["On time!", "pull", "3 left"] and are_apart(tab.bounding_boxes(words))
}

// Steers once round the reel from the first offer, and compares each card with the mark that's lit.
// Adds the picture that each flag's mark has to `pictures`.
fn expect_marks_agree(tab: BrowserTab, edit pictures: Map<Text, Text>) {
  marks = tab.texts(css(".mark"))
  expect marks.size == offers(tab).size
  for i, mark in marks {
    name = tab.texts(css("{lit_card} strong"))
    flag = tab.texts(css("{lit_card} .flag"))
    expect mark == (name + flag).join(". ")
    expect tab.count(css(".mark[aria-current=true]")) == 1
    expect tab.attribute(css(".mark:nth-child({i + 1})"), "aria-current") == "true"

    strokes = css(".mark[aria-current=true] svg > :first-child")
    picture = if tab.count(strokes) == 0 { "" } else { tab.attribute(strokes, "d") else "" }
    expect pictures.get_or_insert(flag.join(""), picture) == picture

    tab.press("right")
    expect tab.texts(css(".mark")) == marks
  }
}

test "at every step, each offer has one mark, which agrees with its card by more than color" {
  set_time_limit(120s)
  var pictures = Map<Text, Text>()
  for letters in [unlikely_letters, hasty_letters] {
    tab = new_game()
    for at in 0..letters.size {
      expect_marks_agree(tab, edit pictures)
      play(tab, letters[at..at + 1])
    }

    tab.close()
  }

  advised = new_game()
  advised.press("h")
  while advised.count(css(".mark:first-child[aria-current=true]")) == 0 { advised.press("right") }
  expect_marks_agree(advised, edit pictures)

  expect pictures.keys().sorted() == ["", "Dead end", "Hen's pick", "On time!", "Too soon"]
  expect Set.of(pictures.values()).size == 5
}

test "the marks stay still while the reel flicks, and the lit one follows it and the mouse" {
  tab = new_game()
  play(tab, "a")
  (marks, places) = (tab.texts(css(".mark")), tab.bounding_boxes(css(".mark")))
  expect marks.size == 7
  for flicks in 0..9 {
    expect tab.attribute(css(".mark:nth-child({flicks % 7 + 1})"), "aria-current") == "true"
    expect tab.texts(css(".mark")) == marks and tab.bounding_boxes(css(".mark")) == places
    wait(1100ms)
  }

  tab.hover("Embers, sends a spark right, 3 left")
  expect tab.texts(css(".mark[aria-current=true]")) == ["Embers"]
}

test "a mark is only to look at" {
  tab = new_game()
  tab.click(css(".mark:nth-child({each(1, 3)})"))
  expect tab.attribute(css(".mark:first-child"), "aria-current") == "true"
  expect devices(tab) == 1
  expect tab.count(css(".marks :is(button, a, [tabindex])")) == 0
}
