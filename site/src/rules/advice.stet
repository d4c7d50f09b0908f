// The hen's advice, which is the next few parts of a machine that serves breakfast.
import ./machine { Machine }
import ./parts { Part }
import ./planner

const steps_advised = 5

// The player keeps `kept` parts, and is shown the ones that follow them in the plan.
pub type Advice { plan: Machine, pub readonly kept: Int }
  claim @plan.serves_breakfast() and 1 <= @kept <= @plan.parts.size

pub fn advise(machine: Machine, earlier: Advice?) -> Advice {
  claim result.plan.shares_start(machine, result.kept)

  // A player who has kept to her route is never sent back.
  claim if earlier is some(advice) and advice.plan.grew_from(machine) {
    result.kept == machine.parts.size
  }

  // No device is taken off that's on the route she gave before, or that she can find one from now.
  claim every size: Int {
    if earlier is some(advice) and advice.plan.shares_start(machine, size) { size <= result.kept }
  }

  claim every start: Machine {
    if machine.grew_from(start) and start.parts.size > result.kept { planner.finish(start) is none }
  }

  known: read Machine? = earlier?.plan
  (kept, plan) =
    planner.rescue(machine, known: known) else panic("every room can be finished from its alarm")
  Advice { plan, kept }
}

// The advised parts that are still to come. There are none once the player has gone another way.
pub fn Advice.ahead_of(self, machine: Machine) -> List<Part> {
  claim result.size <= 5
  claim if not result.is_empty() { @plan.grew_from(machine) }
  claim every i, part in result { @plan.parts.get(machine.parts.size + i) == part }
  claim if @plan.grew_from(machine) and machine.parts.size == @kept {
    result.size == min(5, 40 - @kept)
  }

  size = machine.parts.size
  until = min(@kept + steps_advised, @plan.parts.size)
  if @kept <= size < until and @plan.grew_from(machine) { @plan.parts[size..until] } else { [] }
}
