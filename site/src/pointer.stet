// What a mouse or a finger does to a card on the reel.
import ./rules/parts { Part }
import ./state/moves

// Where a mouse's button went down on a card, and the part that the card showed then. The card gets
// the click even if it slides away meanwhile, or shows another part.
pub type MousePress { down: PointerEvent, part: Part }

// How many pixels a mouse may slip during a click.
const longest_slip = 8.0

pub fn hover(event: PointerEvent, slot: Int) {
  if not event.touch { moves.point_at(slot) }
}

// It's none for a finger, a pen, or any button of a mouse but the main one.
pub fn press(event: PointerEvent, slot: Int, part: Part) -> MousePress? {
  if event.touch or event.pen or event.button != 0 { return none }
  moves.point_at(slot)
  MousePress { down: event, part }
}

// A click that no mouse began is a tap.
pub fn click(event: PointerEvent, slot: Int, part: Part, mouse_press: MousePress?) {
  pressed = mouse_press else return tap_with_finger(slot)
  if pressed.part == part and not is_dragged_off(pressed.down, event) { click_with_mouse(slot) }
}

fn click_with_mouse(slot: Int) {
  moves.point_at(slot)
  moves.bolt_lit_offer()
}

// A finger can't hover, so a tap on a card that isn't lit only lights it.
fn tap_with_finger(slot: Int) {
  if slot == moves.game.reel.lit_slot() { moves.bolt_lit_offer() } else { moves.hold_at(slot) }
}

// Whether it's the mouse that has left the card, and not the card that has left the mouse.
fn is_dragged_off(down: PointerEvent, up: PointerEvent) -> Bool {
  slip = max((up.client_x - down.client_x).abs(), (up.client_y - down.client_y).abs())
  slip > longest_slip and not (0.0 <= up.x <= up.width and 0.0 <= up.y <= up.height)
}
