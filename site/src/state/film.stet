// The replay that's being watched, of the player's own machine or of one from a link.
import ../rules/machine { Machine }
import ../rules/replay { Replay }

pub var replay = Replay(Machine(:cottage))
pub var is_motion_reduced = asks_for_less_motion()

pub fn load(machine: Machine) {
  @replay = Replay(machine)
  @is_motion_reduced = asks_for_less_motion()
}

pub fn tick(ms: u16) { @replay.tick(ms) }

fn asks_for_less_motion() -> Bool { Window.matches_media("(prefers-reduced-motion: reduce)") }
