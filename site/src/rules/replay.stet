// A replay runs a whole machine again from its alarm, with no waits.
import ./machine { Machine }
import ./run { Run, ticks_per_step }

// The camera moves in before the first step, and lingers and moves out after the last.
pub const opening_ms = 1000
pub const closing_ms = 2200

// The last part runs at this fraction of the speed, for suspense.
const slow_motion = 3

pub type Replay { pub readonly run: Run, pub readonly elapsed_ms: Int = 0 }

pub fn Replay.new(machine: Machine) -> Replay {
  claim result.run.machine == machine and result.run.steps() == 0

  Replay { run: Run(machine) }
}

pub fn Replay.length_ms(self) -> Int {
  opening_ms + @run.last_tick() + (slow_motion - 1) * ticks_per_step + closing_ms
}

pub fn Replay.is_over(self) -> Bool { @elapsed_ms >= @length_ms() }

pub fn Replay.tick(edit self, ms: u16) {
  claim @run.machine == old @run.machine and @run.playhead >= old @run.playhead

  @elapsed_ms += ms
  running_ms = @elapsed_ms - opening_ms
  slow_ms = max(0, running_ms - (@run.last_tick() - ticks_per_step))
  @run.play_to(running_ms - slow_ms + slow_ms / slow_motion)
}
