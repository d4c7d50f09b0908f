// What's offered, how the machine and the stock are drawn, and unbolting.
import test_tabs { css, wait }
import ../rules/samples { winning_letters }
import ./helpers { devices, light, lit_card, lit_offer, new_game, offers, play, step_count }

with test_tabs

test "a game opens with the alarm ringing, and offers what takes a ring" {
  tab = new_game()
  expect tab.count(css(".stage .furniture")) == 4
  expect tab.count(css(".stage .egg")) == 1 and tab.count(css(".egg.cracked")) == 0
  expect step_count(tab) == "Step 1 of 40"
  expect tab.texts(css(".free-squares")) == ["96 squares free"]
  expect offers(tab).sorted()
    == ["Cat", "Cat", "Hamster", "Hamster", "Onion", "Onion", "Parrot", "Parrot"]
}

test "each offer on the page takes what the running device makes, and lands on free squares" {
  set_time_limit(120s)
  tab = new_game()
  tab.resize(1280, 800)
  play(tab, winning_letters[..22])
  taken = tab.bounding_boxes(css(".machine .plate, .goal .plate"))
  expect tab.texts(css(".now-running figcaption")) == ["Cat roll"]
  for name in offers(tab) {
    expect name is "Bellows" | "Xylophone" | "Dominoes" | "Bucket"
    tab.press("right")
    lit = tab.bounding_box(css(".ghost-part .plate"))
    for box in taken {
      across = min(box.x + box.width, lit.x + lit.width) - max(box.x, lit.x)
      down = min(box.y + box.height, lit.y + lit.height) - max(box.y, lit.y)
      expect across <= 0.0 or down <= 0.0
    }
  }
}

test "a part is drawn where it stands and the way that it faces, and its bead has what it makes" {
  tab = new_game()
  play(tab, "b")
  expect tab.count(css(".beads .action-ring:nth-child(1), .beads .action-puff:nth-child(2)")) == 2
  expect tab.count(css(".beads [class*=action]")) == 2

  // The parrot sends its puff up, into the square (3, 5).
  drawing = css(".ghost-part g:has(> .contraption)")
  arrow = css(".ghost-part .exit-arrow")
  tab.hover("Sailboat, sends a roll left, 3 left")
  expect tab.attribute(drawing, "transform") == "translate(200 500) matrix(-1 0 0 1 200 0)"
  expect tab.attribute(arrow, "transform") == "translate(200 550) rotate(180)"
  tab.hover("Sailboat, sends a roll right and down, 3 left")
  expect tab.attribute(drawing, "transform") == "translate(300 500)"
  expect tab.attribute(arrow, "transform") == "translate(450 600) rotate(90)"
  tab.hover("Trumpet, sends a ring up, 3 left")
  expect tab.attribute(arrow, "transform") == "translate(350 500) rotate(270)"
}

test "each step's number is drawn on its own part" {
  tab = new_game()
  play(tab, "eaa")
  for step, x in [200, 300, 500, 600] {
    number = css(".step-number", text: "{step + 1}")
    expect tab.attribute(number, "transform") == "translate({x} 600)"
  }
}

test "the stockroom counts down, and what has run out isn't offered" {
  tab = new_game()
  expect tab.count(css(".bin")) == 24
  expect tab.texts(css(".rack.wanted b")) == ["3", "3", "3", "2"]
  expect tab.texts(css(".rack.next > .action")) == ["puff"]

  play(tab, "aaa")
  expect tab.texts(css(".rack.wanted > .action")) == ["puff"]
  expect tab.texts(css(".bin[data-device=parrot] b")) == ["1"]
  expect tab.texts(css(".bin[data-device=trumpet] b")) == ["2"]
  expect lit_offer(tab) == "Trumpet, sends a ring right, 2 left"

  play(tab, "aaa")
  expect tab.texts(css(".rack.wanted b")) == ["0", "3", "3", "2"]
  expect tab.count(css(".bin.sold-out")) == 2

  // The cat and the hamster are in stock, but would cover the egg.
  expect offers(tab) == ["Onion", "Onion"]
}

test "the stockroom says what each device makes, and which way it can turn" {
  tab = new_game()
  expect tab.texts(css(".bin[data-device=cat] .sr-only"))
    == ["Cat. Makes a roll, and sends it ahead or down. Left in stock:"]
  expect tab.texts(css("[aria-label='Takes a ring'] .habits")) == ["↑", "↓", "↓", "↑"]

  // The cat's emblem is the marble that labels the rack of what takes a roll.
  expect tab.count(css(".rack.action-roll > .action .token circle.red")) == 1
  expect tab.count(css(".bin[data-device=cat] .habits .token circle.red")) == 1
}

test "unbolting gives back the step, the squares and the stock" {
  tab = new_game()
  expect tab.is_disabled("Unbolt")
  play(tab, "e")
  expect tab.texts(css(".bin[data-device=cat] b")) == ["2"]
  tab.press("backspace")
  expect step_count(tab) == "Step 1 of 40" and devices(tab) == 1
  expect tab.texts(css(".bin[data-device=cat] b")) == ["3"]
  expect tab.texts(css(".free-squares")) == ["96 squares free"]
  tab.press("backspace")
  expect devices(tab) == 1
}

test "a part can be unbolted before the action reaches it" {
  tab = new_game()
  play(tab, "a")
  tab.press("space")
  tab.click("Unbolt")
  wait(1s)
  expect step_count(tab) == "Step 2 of 40" and devices(tab) == 2
}

test "the first game in README.md goes as it says" {
  tab = new_game(pace: "Lazy Sunday")
  expect step_count(tab) == "Step 1 of 40" and offers(tab).size == 8
  light(tab, "Cat")
  expect tab.attribute(css(".ghost-part .part"), "data-device") == "cat"
  play(tab, "a")
  expect step_count(tab) == "Step 2 of 40" and tab.texts(css(".rack.wanted > .action")) == ["roll"]
  tab.press("backspace")
  expect step_count(tab) == "Step 1 of 40"
  tab.press("h")
  expect tab.texts(css(".hen-tracks")) == ["2", "3", "4", "5", "6"]
  expect tab.count(css("{lit_card}.advised")) == 1
}
