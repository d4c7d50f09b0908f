// The page and the browser ask before a machine is lost.
import test_tabs { BrowserTab, css, open_tab, wait }
import ./helpers { clear_room, headline, new_game, play }

with test_tabs

// The title screen shows a machine too, but it isn't the player's. A pause leaves only its beads.
fn devices_built(tab: BrowserTab) -> Int {
  if tab.count(css(".curtain")) > 0 { return tab.count(css(".beads [class*=action]")) }
  tab.count(css("main:not(.screen-title) .machine .part"))
}

type Showing = running | paused | lost | replaying

fn four_devices(showing: Showing) -> BrowserTab {
  tab = new_game(pace: "Late for work")
  play(tab, "eaa")
  if showing == :paused { tab.press("p") }
  if showing is :lost | :replaying { wait(8s) }
  if showing == :replaying { tab.click("Watch the replay") }
  tab
}

test "on a phone, a press that comes just too late for the big button keeps the machine" {
  tab = new_game(pace: "Late for work")
  tab.resize(360, 700)
  play(tab, "eaa")
  tab.point_at("Bolt it on", 100.0, 20.0)
  wait(8s)
  expect headline(tab) == "The machine stalled"
  tab.pointer_down()
  tab.pointer_up()
  expect devices_built(tab) == 4
}

test "no one click, on any button of any screen, costs more than the last device" {
  set_time_limit(120s)
  tab = four_devices(each(Showing.all))
  labels = tab.texts(css("button:not(:disabled, .offer, .steer, .icon)"))
  tab.click(each(labels))
  expect devices_built(tab) >= 3
}

test "a machine that's kept is as it was, and can still be carried on with" {
  showing = each(Showing.paused, Showing.lost)
  tab = four_devices(showing)
  tab.click(
    each("Start over", if showing == :lost { "Change room or pace" } else { "Change room" })
  )
  expect tab.is_visible("All 4 of its steps will be lost.")
  wait(1m)
  tab.click("Keep it")
  tab.click(if showing == :lost { "Back up and carry on" } else { "Carry on" })
  play(tab, "b")
  expect devices_built(tab) == 5
}

test "the browser asks before a reload loses a machine, on whichever screen it's shown" {
  tab = four_devices(each(Showing.all))
  tab.reload()
  expect tab.browser_messages() == ["Leave site?"]
}

test "nothing is asked when there's nothing of the player's to lose" {
  tab = open_tab(each("/", "/?machine=houseboat-ea"))
  tab.reload()
  expect tab.browser_messages().is_empty()

  player = new_game()
  player.press("p")
  player.click("Start over")
  play(player, "a")
  player.press("p")
  clear_room(player, "Change room")
  player.reload()
  expect player.browser_messages().is_empty()
}
