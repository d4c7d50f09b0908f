// What a mouse or a finger does on the reel.
import test_tabs { BrowserTab, css, wait }
import ./helpers { devices, lit_card, lit_offer, new_game, step_count }

with test_tabs

test "a card is lit while the mouse is on it, and a click bolts it on" {
  tab = new_game()
  tab.hover("Onion, sends a drip down, 3 left")
  wait(5s)
  expect lit_offer(tab) == "Onion, sends a drip down, 3 left"
  tab.hover(css("h1"))
  expect lit_offer(tab) == "Parrot, sends a puff right, 3 left"
  tab.click("Onion, sends a drip right, 3 left")
  expect tab.count(css(".machine .part[data-device=onion]")) == 1
}

test "a finger taps a card once to see it, and again to bolt it on" {
  tab = new_game()
  tab.tap("Onion, sends a drip right, 3 left")
  wait(3s)
  expect devices(tab) == 1
  tab.tap("Onion, sends a drip right, 3 left")
  expect tab.count(css(".machine .part[data-device=onion]")) == 1
}

// A part is known by its device, where it stands, and the lead that its action leaves by.
fn part_in(tab: BrowserTab, selector: Str) -> List<Text?> {
  [
    tab.attribute(css(selector), "data-device"),
    tab.attribute(css("{selector} g:has(> .contraption)"), "transform"),
    tab.attribute(css("{selector} .conduit:has(+ g > .contraption) .core"), "d"),
  ]
}

fn last_part(tab: BrowserTab) -> List<Text?> { part_in(tab, ".machine .part:last-child") }

fn card_at(tab: BrowserTab, x: F64) -> Text {
  boxes = tab.bounding_boxes(css(".offer"))
  index = boxes.find_where(box => box.x <= x < box.x + box.width) else panic("no card is at {x}")
  ".offer:nth-child({index + 1})"
}

fn click_where_it_rests(tab: BrowserTab) {
  tab.pointer_down()
  tab.pointer_up()
}

// The mouse has clicked the parrot that's just right of the middle, and has stayed at (740, 684).
fn at_rest_on_step_two() -> BrowserTab {
  tab = new_game(pace: "Lazy Sunday")
  wait(600ms)
  parrot = "Parrot, sends a puff up, 3 left"
  box = tab.bounding_box(parrot)
  tab.point_at(parrot, 740.0 - box.x, 684.0 - box.y)
  click_where_it_rests(tab)
  wait(900ms)
  expect step_count(tab) == "Step 2 of 40"
  tab
}

test "a mouse that hasn't moved bolts on the card under it, with a click or a double click" {
  set_time_limit(120s)
  tab = at_rest_on_step_two()
  wait(2s)
  card = card_at(tab, 740.0)
  expect tab.attribute(css(card), "aria-current") == "false"
  part = part_in(tab, "{card} .part")
  for _ in 0..each(1, 2) {
    click_where_it_rests(tab)
    wait(200ms)
  }

  wait(900ms)
  expect step_count(tab) == "Step 3 of 40" and devices(tab) == 3 and last_part(tab) == part
}

test "a mouse that hasn't moved lights nothing, so the reel flicks and Space bolts on its middle" {
  set_time_limit(120s)
  tab = at_rest_on_step_two()
  expect lit_offer(tab) == "Trumpet, sends a ring left, 3 left"
  wait(1500ms)
  expect lit_offer(tab) == "Trumpet, sends a ring right, 3 left"
  part = part_in(tab, "{lit_card} .part")
  tab.press("space")
  expect devices(tab) == 3 and last_part(tab) == part
}

type Move = think | steer | ask_hen | press_space | unbolt | pause | move_mouse

// The cards are 111 pixels apart.
fn make(tab: BrowserTab, move: Move, edit mouse_x: F64) {
  match move {
    :think => wait(600ms)
    :steer => tab.press("left")
    :ask_hen => for key in ["h", "escape"] { tab.press(key) }
    :press_space => tab.press("space")
    :unbolt => tab.press("backspace")
    :pause => for _ in 0..2 { tab.press("p") }
    :move_mouse => {
      mouse_x += if mouse_x > 700.0 { -222.0 } else { 111.0 }
      tab.point_at(css(".reel"), mouse_x - tab.bounding_box(css(".reel")).x, 60.0)
    }
  }

  wait(900ms)
}

test "after any two moves, a click bolts on the offer that it lands on and no other" {
  set_time_limit(120s)
  first = each(Move.all)
  tab = at_rest_on_step_two()
  var mouse_x = 740.0
  for second in Move.all {
    for move in [first, second] { make(tab, move, edit mouse_x) }
    (count, part) = (devices(tab), part_in(tab, "{card_at(tab, mouse_x)} .part"))
    click_where_it_rests(tab)
    expect devices(tab) == count + 1 and last_part(tab) == part

    // This keeps the machine short of any dead end.
    for _ in 2..=count { tab.press("backspace") }
    wait(900ms)
  }
}

test "a click that outlasts a flick or a turn of the reel bolts on the card that it began on" {
  set_time_limit(120s)
  tab = at_rest_on_step_two()
  part = part_in(tab, "{card_at(tab, 740.0)} .part")
  tab.pointer_down()
  if each(false, true) { tab.press("left") }
  wait(2s)
  tab.pointer_up()
  expect devices(tab) == 3 and last_part(tab) == part
}

test "a press that's dragged off its card bolts on nothing, and one that slips a little still does" {
  set_time_limit(120s)
  tab = at_rest_on_step_two()
  (x, is_bolted) = each((90.0, true), (160.0, false), (-60.0, false))
  card = css(card_at(tab, 740.0))
  tab.point_at(card, 50.0, 50.0)
  tab.pointer_down()
  tab.point_at(card, x, 50.0)
  tab.pointer_up()
  expect devices(tab) == if is_bolted { 3 } else { 2 }
}

test "a click bolts on nothing if its offer is gone by the time that it ends" {
  set_time_limit(120s)
  tab = at_rest_on_step_two()
  tab.pointer_down()
  tab.press("backspace")
  tab.pointer_up()
  expect devices(tab) == 1
}
