// A run is a machine at some moment. Building and replaying both draw and count from one of these.
import ./machine { Machine, steps_to_breakfast }
import ./parts { Part }

// Time is counted in ticks, and each part has this many to itself, one part after another.
pub const ticks_per_step = 1000

pub type Outcome = breakfast | too_soon | too_late | dead_end | stalled

pub type Run { pub readonly machine: Machine, pub readonly playhead: Int }
  claim 0 <= @playhead <= @machine.parts.size * ticks_per_step

// The machine before anything has fired.
pub fn Run.new(machine: Machine) -> Run {
  claim result.machine == machine and result.steps() == 0

  Run { machine, playhead: 0 }
}

pub fn Run.last_tick(self) -> Int { @machine.parts.size * ticks_per_step }

// How far the part at an index has got. It's 0 until that part fires, and `ticks_per_step` once it
// has finished.
pub fn Run.progress(self, index: Int) -> Int {
  claim 0 <= result <= ticks_per_step
  claim (result > 0) == (@playhead > index * ticks_per_step)
  claim (result == ticks_per_step) == (@playhead >= (index + 1) * ticks_per_step)

  (@playhead - index * ticks_per_step).clamp(0, ticks_per_step)
}

// The step count, which is the number of parts that have fired.
pub fn Run.steps(self) -> Int {
  claim 0 <= result <= @machine.parts.size
  claim every index in 0..@machine.parts.size { (@progress(index) > 0) == (index < result) }

  @playhead.ceil_div(ticks_per_step)
}

// The parts that have fired, in the order that they were bolted on.
pub fn Run.fired(self) -> [Part] {
  claim result.size == @steps()
  claim every index in 0..@machine.parts.size {
    if @progress(index) > 0 {
      result.get(index) == @machine.parts[index]
    } else {
      index >= result.size
    }
  }

  @machine.parts[..@steps()]
}

// The index of the part that's running, or that ran last.
pub fn Run.current(self) -> Int {
  claim 0 <= result < @machine.parts.size and @progress(result + 1) == 0
  claim result == 0 or @progress(result) > 0

  max(0, @steps() - 1)
}

// Time only goes forward, and stops when the last part has finished.
pub fn Run.play_to(edit self, tick: Int) {
  claim @machine == old @machine and @playhead >= old @playhead
  claim if old @playhead <= tick <= @last_tick() { @playhead == tick }
  claim if tick < old @playhead { @playhead == old @playhead }
  claim if tick > @last_tick() { @playhead == @last_tick() }

  @playhead = tick.clamp(@playhead, @last_tick())
}

// Returns false if the machine doesn't allow the part.
pub fn Run.bolt(edit self, part: Part) -> Bool {
  claim result == old @machine.allows(part) and @playhead == old @playhead
  claim if result {
    @machine.parts == old @machine.parts + [part] and @machine.room == old @machine.room
  }

  claim if not result { @machine == old @machine }

  @machine.bolt(part)
}

// Keeps the first `size` parts, and sets the last of them going again.
pub fn Run.rewind(edit self, size: Int) {
  require 1 <= size <= @machine.parts.size
  claim @machine.parts == (old @machine.parts)[..size] and @steps() == size
  claim @machine.room == old @machine.room and @progress(size - 1) == 1

  @machine.cut_back(size)
  @playhead = (size - 1) * ticks_per_step + 1
}

// It's none while the machine is still running.
pub fn Run.outcome(self) -> Outcome? {
  spec has_cracked = @machine.last().device.cracks_egg()
  claim (result is none) == (@progress(@machine.parts.size - 1) < ticks_per_step)
  claim if result is some(outcome) { (outcome == :breakfast) == (has_cracked and @steps() == 40) }
  claim if result is some(outcome) { (outcome == :too_soon) == (has_cracked and @steps() < 40) }
  claim if result is some(outcome) {
    (outcome == :too_late) == (not has_cracked and @steps() == 40)
  }

  claim if result is some(outcome) { (outcome == :stalled) == not @machine.offers().is_empty() }

  if @playhead < @last_tick() { return none }
  if @machine.serves_breakfast() { return :breakfast }
  if @machine.last().device.cracks_egg() { return :too_soon }
  if @machine.parts.size == steps_to_breakfast { return :too_late }
  if @machine.offers().is_empty() { :dead_end } else { :stalled }
}

// At no moment has a part begun to move while one that was bolted before it is unfinished.
pub proof fn parts_fire_in_order(run: Run, earlier: Size, later: Size) {
  require earlier < later < run.machine.parts.size
  claim if run.progress(later) > 0 { run.progress(earlier) == ticks_per_step }
}
