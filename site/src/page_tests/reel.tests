// What the reel shows of the offers.
import test_tabs { BrowserTab, css, wait }
import ./helpers {
  are_apart, devices, holds, light, lit_card, new_game, offers, play, screen_sizes, window_of,
}
import ../rules/samples { hasty_letters, unlikely_letters }

with test_tabs

const sizes = screen_sizes + [(568, 320), (740, 280), (1280, 700), (1280, 800)]

test "on a phone, the marks show that there's a winning card at step 38" {
  set_time_limit(120s)
  tab = new_game()
  play(tab, unlikely_letters[..37])
  tab.resize(390, 844)
  expect tab.texts(css(".mark")) == [
    "Xylophone. Dead end",
    "Xylophone. Dead end",
    "Xylophone. Dead end",
    "Bucket. On time!",
    "Bucket. Dead end",
    "Bucket. Dead end",
  ]
  expect tab.bounding_boxes(css(".mark")).all(box => holds(window_of(390, 844), box))

  light(tab, "Bucket, sends a pull left, 3 left")
  wait(300ms)
  expect tab.texts(css(".mark[aria-current=true]")) == ["Bucket. On time!"]
  words = css("{lit_card} :is(.flag, .action, small)")
  expect tab.texts(words) == ["On time!", "pull", "3 left"] and are_apart(tab.bounding_boxes(words))
}

// Steers once round the reel from the first offer, and compares each card with the mark that's lit.
// Adds the picture that each flag's mark has to `pictures`.
fn expect_marks_agree(tab: BrowserTab, edit pictures: Map<Text, Text>) {
  marks = tab.texts(css(".mark"))
  expect marks.size == offers(tab).size
  for i, mark in marks {
    name = tab.texts(css("{lit_card} strong"))
    flag = tab.texts(css("{lit_card} .flag"))
    expect mark == (name + flag).join(". ")
    expect tab.count(css(".mark[aria-current=true]")) == 1
    expect tab.attribute(css(".mark:nth-child({i + 1})"), "aria-current") == "true"

    strokes = css(".mark[aria-current=true] svg > :first-child")
    picture = if tab.count(strokes) == 0 { "" } else { tab.attribute(strokes, "d") else "" }
    expect pictures.get_or_insert(flag.join(""), picture) == picture

    tab.press("right")
    expect tab.texts(css(".mark")) == marks
  }
}

test "at every step, each offer has one mark, which agrees with its card by more than color" {
  set_time_limit(120s)
  var pictures = Map<Text, Text>()
  for letters in [unlikely_letters, hasty_letters] {
    tab = new_game()
    for at in 0..letters.size {
      expect_marks_agree(tab, edit pictures)
      play(tab, letters[at..at + 1])
    }

    tab.close()
  }

  advised = new_game()
  advised.press("h")
  while advised.count(css(".mark:first-child[aria-current=true]")) == 0 { advised.press("right") }
  expect_marks_agree(advised, edit pictures)

  expect pictures.keys().sorted() == ["", "Dead end", "Hen's pick", "On time!", "Too soon"]
  expect Set.of(pictures.values()).size == 5
}

test "the marks stay still while the reel flicks, and the lit one follows it and the mouse" {
  tab = new_game()
  play(tab, "a")
  (marks, places) = (tab.texts(css(".mark")), tab.bounding_boxes(css(".mark")))
  expect marks.size == 7
  for flicks in 0..9 {
    expect tab.attribute(css(".mark:nth-child({flicks % 7 + 1})"), "aria-current") == "true"
    expect tab.texts(css(".mark")) == marks and tab.bounding_boxes(css(".mark")) == places
    wait(1100ms)
  }

  tab.hover("Embers, sends a spark right, 3 left")
  expect tab.texts(css(".mark[aria-current=true]")) == ["Embers"]
}

test "a mark is only to look at" {
  tab = new_game()
  tab.click(css(".mark:nth-child({each(1, 3)})"))
  expect tab.attribute(css(".mark:first-child"), "aria-current") == "true"
  expect devices(tab) == 1
  expect tab.count(css(".marks :is(button, a, [tabindex])")) == 0
}

test "thirteen marks are in view at every size, and big enough to read" {
  set_time_limit(120s)
  tab = new_game()
  play(tab, "bc")
  for (width, height) in sizes {
    tab.resize(width, height)
    boxes = tab.bounding_boxes(css(".mark"))
    chooser = tab.bounding_box(css(".chooser"))
    expect boxes.size == 13 and are_apart(boxes + [tab.bounding_box(css(".reel"))])
    for box in boxes {
      expect holds(chooser, box) and holds(window_of(width, height), box)
      expect box.width >= 16.0 and box.height >= 16.0
    }
  }
}

test "whatever its flag, and at every size, nothing on a card is covered or cut off" {
  set_time_limit(120s)
  (letters, keys, flag) = each(
    ("", "", ""),
    ("", "h", "Hen's pick"),
    ("d", "", "Dead end"),
    (hasty_letters, "", "Too soon"),
  )
  tab = new_game(pace: "Lazy Sunday")
  play(tab, letters)
  for key in ["right", "left"] + keys.words().list() { tab.press(key) }
  expect tab.texts(css("{lit_card} .flag")).join("") == flag

  pieces = css("{lit_card} :is(.offer > svg, .flag, strong, .action, small)")
  for (width, height) in sizes {
    tab.resize(width, height)
    (card, boxes) = (tab.bounding_box(css(lit_card)), tab.bounding_boxes(pieces))
    expect boxes.size == if flag == "" { 4 } else { 5 }
    expect are_apart(boxes) and boxes.all(box => holds(card, box))
    expect holds(tab.bounding_box(css(".reel")), card)
    expect tab.bounding_box(css("{lit_card} > svg")).height >= 40.0
    expect tab.texts(css(".offer .details")).size == offers(tab).size
  }
}
