import test_tabs { css, open_tab, wait }
import ./helpers { expect_nothing_spills, headline, new_game, play, step_count, winning_letters }

with test_tabs

test "a winner can copy a link to the machine that they built" {
  set_time_limit(120s)
  tab = new_game()
  play(tab, winning_letters)
  wait(3s)
  tab.click("Skip")
  tab.click("Copy a link to it")
  expect tab.is_visible("Copied a link that replays this machine.")
  expect "{tab.copied() else ""}".ends_with("/?machine=cottage-{winning_letters}")
}

type RefusingCopier {}

RefusingCopier is Copier {
  fn put(self, _text: Str) -> Copier.put { :refused }
}

test "if the browser won't copy the link, a phone shows all of it until it's dismissed"
    with Copier = RefusingCopier {} {
  set_time_limit(5m)
  tab = new_game()
  play(tab, winning_letters)
  wait(3s)
  tab.click("Skip")
  tab.click("Copy a link to it")
  wait(1m)
  expect tab.has_text(css(".toast"), "Copy this link by hand: http")
  expect tab.has_text(css(".toast"), "/?machine=cottage-{winning_letters}")
  expect_nothing_spills(tab)
  tab.resize(360, 700)
  tab.tap(css(".toast button"))
  wait(1s)
  expect tab.count(css(".toast")) == 0
}

test "a link replays its machine, and then offers a game in the same room" {
  tab = open_tab("/?machine=houseboat-ea")
  tab.set_frame_rate(10)
  expect tab.is_visible("Someone has built you a machine.")
  wait(3500ms)
  expect tab.attribute(css(".room-houseboat .running"), "data-device") == "bellows"
  wait(6s)
  expect tab.is_checked("Houseboat")
  tab.click("Set off the alarm")
  expect step_count(tab) == "Step 1 of 40" and tab.count(css(".machine .part")) == 1
}

test "after a link's replay, a replay of your own game ends at its result" {
  tab = open_tab("/?machine=houseboat-ea")
  tab.set_frame_rate(10)
  tab.click("Mute")
  tab.click("Build my own")
  tab.click("Set off the alarm")
  play(tab, "a")
  wait(20s)
  tab.click("Watch the replay")
  tab.click("Skip")
  expect headline(tab) == "The machine stalled"
}

test "watching someone else's breakfast sets no record" {
  tab = open_tab("/?machine=cottage-{winning_letters}")
  tab.click("Build my own")
  expect tab.is_visible("Room to wander")
}

test "a broken link says so, and leaves the game to play" {
  tab = open_tab("/?machine=cottage-zzz")
  expect tab.is_visible("That link's machine has a screw loose, and won't run.")
  expect tab.is_visible("Set off the alarm")
}
