// What a mouse's click on the reel bolts on.
import test_tabs { BrowserTab, css, wait }
import ./helpers { devices, lit_offer, new_game, step_count }

with test_tabs

// A part is known by its device, where it stands, and the lead that its action leaves by.
fn part_in(tab: BrowserTab, selector: Str) -> List<Text?> {
  [
    tab.attribute(css(selector), "data-device"),
    tab.attribute(css("{selector} g:has(> .contraption)"), "transform"),
    tab.attribute(css("{selector} .conduit:has(+ g > .contraption) .core"), "d"),
  ]
}

fn last_part(tab: BrowserTab) -> List<Text?> { part_in(tab, ".machine .part:last-child") }

fn card_at(tab: BrowserTab, x: F64) -> Text {
  boxes = tab.bounding_boxes(css(".offer"))
  index = boxes.find_where(box => box.x <= x < box.x + box.width) else panic("no card is at {x}")
  ".offer:nth-child({index + 1})"
}

fn click_where_it_rests(tab: BrowserTab) {
  tab.pointer_down()
  tab.pointer_up()
}

// The mouse has clicked the parrot that's just right of the middle, and has stayed at (740, 684).
fn at_rest_on_step_two() -> BrowserTab {
  tab = new_game(pace: "Lazy Sunday")
  wait(600ms)
  parrot = "Parrot, sends a puff up, 3 left"
  box = tab.bounding_box(parrot)
  tab.point_at(parrot, 740.0 - box.x, 684.0 - box.y)
  click_where_it_rests(tab)
  wait(900ms)
  expect step_count(tab) == "Step 2 of 40"
  tab
}

test "a mouse that hasn't moved bolts on the card under it, with a click or a double click" {
  set_time_limit(120s)
  tab = at_rest_on_step_two()
  wait(2s)
  card = card_at(tab, 740.0)
  expect tab.attribute(css(card), "aria-current") == "false"
  part = part_in(tab, "{card} .part")
  for _ in 0..each(1, 2) {
    click_where_it_rests(tab)
    wait(200ms)
  }

  wait(900ms)
  expect step_count(tab) == "Step 3 of 40" and devices(tab) == 3 and last_part(tab) == part
}

test "a mouse that hasn't moved lights nothing, so the reel flicks and Space bolts on its middle" {
  set_time_limit(120s)
  tab = at_rest_on_step_two()
  expect lit_offer(tab) == "Trumpet, sends a ring left, 3 left"
  wait(1500ms)
  expect lit_offer(tab) == "Trumpet, sends a ring right, 3 left"
  part = part_in(tab, ".offer[aria-current=true] .part")
  tab.press("space")
  expect devices(tab) == 3 and last_part(tab) == part
}
