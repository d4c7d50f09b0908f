// The records that the page keeps.
import test_tabs { wait }
import ../rules/samples { hasty_letters, winning_letters }
import ./helpers { clear_room, expect_win, new_game, play, records }

with test_tabs

const bookshop_letters = "cbfaccbcbabbfabaefababhfcbbfdagababaaaa"
const houseboat_letters = "baccadaacdbfeacaccacdceebfbdcbebdabdaaa"

test "a record counts each kind of help, under the room and the pace that it was won at" {
  set_time_limit(120s)
  tab = new_game(room: "Houseboat", pace: "Late for work")
  tab.click("Ask the hen")
  play(tab, "a")
  wait(20s)
  tab.click("Back up and carry on")
  tab.click("Unbolt")

  // None of these is a help.
  for key in ["backspace", "p", "h", "p"] { tab.press(key) }

  play(tab, houseboat_letters)
  expect_win(tab, "with 3 helping hands")
  expect records(tab) == ["Houseboat, Late for work: ✓ Served with 3 helping hands"]
}

test "a loss sets no record, and starting over forgets its helps" {
  set_time_limit(120s)
  tab = new_game(pace: "Lazy Sunday")
  play(tab, "a")
  tab.click("Unbolt")
  play(tab, hasty_letters + "a")
  wait(3s)
  expect tab.stored(:local, "records") is none

  clear_room(tab, "Start over")
  play(tab, winning_letters)

  // A stray key can't spoil the win while the mallet falls.
  for key in ["backspace", "h", "space"] { tab.press(key) }

  wait(3s)
  expect tab.stored(:local, "records") is not none
  expect records(tab) == ["Cottage, Lazy Sunday: ★ Served with no help"]
}

test "two tabs that win at the same moment both keep their records" {
  set_time_limit(120s)
  first = new_game(room: "Bookshop", pace: "Lazy Sunday")
  play(first, "a")
  first.click("Unbolt")
  play(first, bookshop_letters[..38])
  second = new_game(room: "Houseboat", pace: "Lazy Sunday")
  play(second, houseboat_letters[..38])
  first.press("space")
  second.press("space")
  wait(4s)
  expect first.is_visible("Skip") and second.is_visible("Skip")
  expect records(first) == [
    "Bookshop, Lazy Sunday: ✓ Served with 1 helping hand",
    "Houseboat, Lazy Sunday: ★ Served with no help",
  ]
}
