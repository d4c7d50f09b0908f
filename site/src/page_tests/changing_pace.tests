// Changing pace from the pause card.
import test_tabs { BrowserTab, css, wait }
import ../rules/samples { hasty_letters, unlikely_letters }
import ./helpers {
  change_pace, clear_room, devices, expect_stall_after, expect_win, headline, light, lit_offer,
  new_game, offers, play, records, step_count, time_left,
}

with test_tabs

const parrot = "Parrot, sends a puff up"
const embers = "Embers, sends a spark right"

// Returns on the frame in which the action reaches the device, which is when its time starts.
fn bolt_on(tab: BrowserTab, device: Str) {
  light(tab, device)
  tab.press("space")
  while offers(tab).is_empty() { wait(100ms) }
}

fn paused_at_parrot(pace: Str) -> BrowserTab {
  tab = new_game(pace: pace)
  bolt_on(tab, parrot)
  tab.press("p")
  tab
}

fn marked(tab: BrowserTab) -> List<Text> { tab.texts(css(".curtain .choice:has(:checked) strong")) }

fn notice(tab: BrowserTab) -> Text { tab.texts(css(".curtain [role=status]")).join("") }

fn is_machine_hidden(tab: BrowserTab) -> Bool { tab.count(css(".part, .ghost-part, .offer")) == 0 }

test "the old pace runs out, and the new one takes over after the loss" {
  tab = paused_at_parrot("Late for work")
  expect marked(tab) == ["Late for work"] and notice(tab) == "" and tab.is_focused("Carry on")
  expect tab.texts(css(".curtain button")) == ["Carry on", "Start over", "Change room"]
  tab.click("Weekday")
  expect marked(tab) == ["Weekday"] and notice(tab) == "Weekday from the next step."
  tab.click("Carry on")
  expect_stall_after(tab, 7800ms)
  tab.click("Back up and carry on")
  expect step_count(tab) == "Step 2 of 40"
  expect_stall_after(tab, 17600ms)
}

test "a new pace takes over with the next device, and lasts into the next game and the title screen" {
  tab = paused_at_parrot("Late for work")
  tab.click("Weekday")
  tab.click("Carry on")
  bolt_on(tab, embers)
  tab.press("p")
  expect marked(tab) == ["Weekday"] and notice(tab) == ""
  tab.press("p")
  expect_stall_after(tab, 16500ms)
  clear_room(tab, "Start over")
  bolt_on(tab, parrot)
  expect_stall_after(tab, 17600ms)
  clear_room(tab, "Change room or pace")
  expect tab.is_checked("Weekday")
}

test "Start over and the title screen have a pace that hadn't yet taken over" {
  tab = paused_at_parrot("Weekday")
  tab.click("Late for work")
  button = each("Start over", "Change room")
  clear_room(tab, button)
  if button == "Change room" {
    expect tab.is_checked("Late for work")
    tab.click("Set off the alarm")
  }

  bolt_on(tab, parrot)
  expect_stall_after(tab, 7800ms)
}

test "a pause hides what the running pace hides, and unbolting brings in a new one" {
  tab = paused_at_parrot("Weekday")
  tab.click("Lazy Sunday")
  expect is_machine_hidden(tab)
  tab.click("Carry on")
  bolt_on(tab, embers)
  wait(1m)
  expect headline(tab) == "" and step_count(tab) == "Step 3 of 40"
  tab.press("p")
  expect devices(tab) == 3 and not offers(tab).is_empty()
  tab.click("Late for work")
  expect devices(tab) == 3 and not offers(tab).is_empty()
  tab.click("Carry on")
  tab.click("Unbolt")
  expect_stall_after(tab, 7800ms)
}

test "choosing the old pace again cancels the change" {
  tab = new_game()
  bolt_on(tab, parrot)
  wait(5s)
  before = (time_left(tab), lit_offer(tab))
  tab.press("p")
  tab.click("Late for work")
  expect notice(tab) == "Late for work from the next step."
  tab.click("Weekday")
  expect notice(tab) == ""
  tab.click("Carry on")
  expect (time_left(tab), lit_offer(tab)) == before
  bolt_on(tab, embers)
  expect_stall_after(tab, 16500ms)
}

test "a change before the first device takes over at once, and the win is that pace's alone" {
  set_time_limit(120s)
  tab = new_game(pace: "Lazy Sunday")
  tab.press("p")
  expect not is_machine_hidden(tab)
  tab.click("Late for work")
  expect notice(tab) == "" and is_machine_hidden(tab)
  tab.click("Carry on")
  play(tab, unlikely_letters)
  expect_win(tab, "with no help")
  expect records(tab) == ["Cottage, Late for work: ★ Served with no help"]
}

test "a route from the hen brings in a new pace, and one that's declined doesn't" {
  tab = new_game()
  answer = each("", "Back up to step 6", "Carry on regardless")
  play(tab, if answer == "" { "a" } else { hasty_letters })
  change_pace(tab, "Lazy Sunday")
  tab.press("h")
  if answer != "" { tab.click(answer) }
  is_declined = answer == "Carry on regardless"
  expect tab.is_visible(css("meter")) == is_declined
  tab.press("p")
  expect marked(tab) == ["Lazy Sunday"] and is_machine_hidden(tab) == is_declined
  expect notice(tab) == if is_declined { "Lazy Sunday from the next step." } else { "" }
}

test "the keyboard alone changes pace, and P carries on with the same card lit" {
  tab = new_game()
  bolt_on(tab, parrot)
  wait(2500ms)
  lit = lit_offer(tab)
  tab.press("p")
  tab.press("shift+tab")
  expect tab.is_focused("Weekday")
  for key in ["left", "space", "enter", "backspace", "h"] { tab.press(key) }
  expect marked(tab) == ["Lazy Sunday"] and notice(tab) == "Lazy Sunday from the next step."
  expect tab.is_visible("Paused") and step_count(tab) == "Step 2 of 40"
  tab.press("p")
  expect not tab.is_visible("Paused") and step_count(tab) == "Step 2 of 40"
  expect lit_offer(tab) == lit
  play(tab, "a")
  expect step_count(tab) == "Step 3 of 40" and not tab.is_visible(css("meter"))
  tab.press("p")
  expect tab.is_focused("Carry on")
}
