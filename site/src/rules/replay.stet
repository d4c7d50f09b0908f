// A replay runs a whole machine again from its alarm, with no waits.
import ./machine { Machine }
import ./run { Run, ticks_per_step }

// The camera moves in before the first step, and lingers and moves out after the last.
pub const opening_ms = 1000
pub const closing_ms = 2200

// The last part runs at this fraction of the speed, for suspense.
const slow_motion = 3

pub type Replay { pub readonly run: Run, pub readonly elapsed_ms: Int = 0 }
  claim @elapsed_ms >= 0 and @run.playhead == playhead_at(@elapsed_ms, @run.machine.parts.size)

// After the opening, each part takes a second, and the last takes three.
spec fn playhead_at(elapsed_ms: Int, size: Int) -> Int {
  last_starts = opening_ms + (size - 1) * 1000
  if elapsed_ms <= last_starts { return max(0, elapsed_ms - opening_ms) }
  (size - 1) * ticks_per_step + min((elapsed_ms - last_starts) / 3, ticks_per_step)
}

pub fn Replay.new(machine: Machine) -> Replay {
  claim result.run.machine == machine and result.run.steps() == 0 and result.elapsed_ms == 0

  Replay { run: Run(machine) }
}

pub fn Replay.length_ms(self) -> Int {
  opening_ms + @run.last_tick() + (slow_motion - 1) * ticks_per_step + closing_ms
}

pub fn Replay.is_over(self) -> Bool {
  // It's never cut short, and even the longest is over within 46 seconds.
  claim if result {
    @run.fired() == @run.machine.parts and @run.outcome() is not none
  }

  claim if @elapsed_ms >= 46_000 { result }

  @elapsed_ms >= @length_ms()
}

pub fn Replay.tick(edit self, ms: u16) {
  claim @run.machine == old @run.machine and @run.playhead >= old @run.playhead
  claim @elapsed_ms == old @elapsed_ms + ms

  // No step is passed over between two frames.
  claim if ms <= 1000 { @run.steps() <= old @run.steps() + 1 }

  @elapsed_ms += ms
  running_ms = @elapsed_ms - opening_ms
  slow_ms = max(0, running_ms - (@run.last_tick() - ticks_per_step))
  @run.play_to(running_ms - slow_ms + slow_ms / slow_motion)
}
