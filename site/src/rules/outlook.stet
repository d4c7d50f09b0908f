// What can be said about an offer before it's bolted on.
import ./machine { Machine, steps_to_breakfast }
import ./parts { Part }
import ./planner

// For this many choices before the mallet, every way of going on is tried.
pub const home_stretch = 5

// An offer that's `open` may still turn out to lead nowhere.
pub type Outlook = open | on_time | too_soon | dead_end

pub fn outlook(machine: Machine, offer: Part) -> Outlook {
  spec step = machine.parts.size + 1
  spec cracks_on = if offer.device.cracks_egg() {
    step
  } else if machine.room.egg_stand().has(offer.target()) {
    step + 1
  } else {
    0
  }

  claim (result == :too_soon) == (0 < cracks_on < 40)
  claim if step >= 35 { result != :open } else { result != :on_time }
  claim if offer.device.cracks_egg() and step == 40 { result == :on_time }

  // "On time!" is never a false hope.
  claim if result == :on_time {
    any plan: Machine {
      plan.serves_breakfast() and plan.grew_from(machine.with_part(offer))
    }
  }

  grown = machine.with_part(offer)
  steps_left = steps_to_breakfast - grown.parts.size
  if offer.device.cracks_egg() {
    return if steps_left == 0 { :on_time } else { :too_soon }
  }

  if grown.is_at_egg() and steps_left > 1 { return :too_soon }
  if steps_left <= home_stretch {
    return if planner.can_finish(grown) { :on_time } else { :dead_end }
  }

  if planner.is_hopeless(grown) { :dead_end } else { :open }
}
