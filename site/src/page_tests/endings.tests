// The win and the four ways to lose, and how each is announced.
import test_tabs { BrowserTab, css, wait }
import ../rules/samples { hasty_letters, narrow_letters, winning_letters }
import ./helpers {
  expect_win, headline, light_hens_pick, lit_card, new_game, offers, play, step_count,
}

with test_tabs

test "forty steps serve breakfast" {
  set_time_limit(120s)
  tab = new_game()
  play(tab, winning_letters)
  wait(3s)
  expect tab.count(css(".subtitle")) == 1 and tab.count(css(".egg.cracked")) == 0
  tab.click("Skip")
  expect headline(tab) == "Breakfast is served!" and step_count(tab) == "Step 40 of 40"
  expect tab.count(css(".egg.cracked")) == 1 and tab.count(css(".sleeper.awake")) == 1
  expect tab.count(css(".machine .fired")) == 40 and tab.count(css(".machine .conduit")) == 78
  expect tab.count(css(".machine .contraption:empty")) == 0
  expect tab.attribute(css(".minute-hand"), "transform") == "rotate(0 50 50)"

  // The record is kept after a reload, and is shown only for its own room and pace.
  tab.reload()
  expect tab.texts(css(".choice small"))[..2] == ["★ Served with no help", "Narrow aisles"]
  tab.click("Late for work")
  expect tab.texts(css(".choice small")).first() == "Room to wander"
}

test "heading straight for the egg cracks it too soon" {
  tab = new_game()
  play(tab, hasty_letters)
  expect offers(tab) == ["Sugar mallet"]
  play(tab, "a")
  wait(3s)
  expect headline(tab) == "Cracked too soon" and step_count(tab) == "Step 9 of 40"
  expect tab.count(css(".egg.cracked")) == 1 and tab.count(css(".sleeper.awake")) == 0
}

fn expect_loss(tab: BrowserTab, title: Str, explanation: Str) {
  expect headline(tab) == title and tab.texts(css(".explanation")) == [explanation]
  expect tab.texts(css(".verdict button"))
    == ["Back up and carry on", "Watch the replay", "Start over", "Change room or pace"]
  expect tab.count(css(".verdict.won")) == 0 and tab.count(css(".sleeper.awake")) == 0
  expect tab.stored(:local, "records") is none
}

// The name and the flag of each card, from the one that's lit onward.
fn cards(tab: BrowserTab) -> List<Text> {
  List.filled_by(tab.count(css(".offer")), _ => {
    words = tab.texts(css("{lit_card} strong, {lit_card} .flag"))
    tab.press("right")
    words.join(": ")
  })
}

test "a part that nothing can follow is flagged, and ends in a dead end at any pace" {
  tab = new_game(pace: each("Lazy Sunday", "Weekday", "Late for work"))
  play(tab, "d")
  expect cards(tab) == ["Dead end: Umbrella", "Umbrella", "Dead end: Toaster", "Toaster"]
  play(tab, "a")
  wait(3s)
  expect_loss(tab, "A dead end", "After step 3, nothing in stock that takes a puff would fit.")
}

test "a stall and an early crack each say what happened, before the replay and after it" {
  (letters, title, explanation) = each(
    ("ea", "The machine stalled", "Step 3 ran out with nothing bolted on to take its puff."),
    (
      hasty_letters + "a",
      "Cracked too soon",
      "The egg cracked on step 9, and will be cold by the time anyone's up.",
    ),
  )
  tab = new_game(pace: "Late for work")
  play(tab, letters)
  wait(10s)
  expect_loss(tab, title, explanation)
  tab.click("Watch the replay")
  wait(15s)
  expect_loss(tab, title, explanation)
}

test "a fortieth step that isn't the mallet loses, and the game can still be mended and won" {
  set_time_limit(120s)
  tab = new_game()
  play(tab, narrow_letters)
  expect cards(tab) == ["Dead end: Parrot", "On time!: Onion"]
  play(tab, "baa")
  wait(3s)
  expect step_count(tab) == "Step 40 of 40" and tab.count(css(".egg.cracked")) == 0
  expect_loss(tab, "Forty steps, and no egg", "The fortieth step had to be the mallet.")

  tab.click("Back up and carry on")
  tab.click("Back up to step 38")
  expect step_count(tab) == "Step 38 of 40"
  for _ in 38..40 {
    light_hens_pick(tab)
    play(tab, "a")
  }

  expect_win(tab, "with 1 helping hand")
  expect tab.count(css(".verdict.won")) == 1
}
