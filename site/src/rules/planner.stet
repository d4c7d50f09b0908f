// Looks for a way to finish a machine. It grows many machines at once, and keeps the most promising
// after each step, so it can miss a way that exists.
import random
import ./devices { Device }
import ./grid { Area, Direction, Square, columns, rows, whole_room }
import ./machine { Machine, steps_to_breakfast }
import ./parts { Facing, Part }

const machines_kept = 60

const longest_reach = 3

// A machine is given up as too far from the egg on the strength of this.
pub proof fn no_device_reaches_further(
  inlet: Square,
  device: Device,
  facing: Facing,
  is_turned: Bool,
) {
  require whole_room.has(inlet)

  spec target = Part.with_inlet(inlet, device, facing, is_turned).target()
  claim (target.x - inlet.x).abs() + (target.y - inlet.y).abs() <= longest_reach
}

data Attempt { machine: Machine, promise: F64 }

// What's left of the room, as seen from the end of a machine.
data Survey { reachable_squares: Int, distance_to_egg: Int }

// Returns a machine that begins as this one does, and cracks the egg on the fortieth step.
pub fn finish(start: Machine) -> Machine? {
  claim if result is some(plan) { plan.serves_breakfast() and plan.grew_from(start) }

  found = try search(start)
  if found.serves_breakfast() and found.grew_from(start) { found } else { none }
}

// Returns as many of a machine's parts as can be kept, and a way to finish from there. A search
// might not find the same way twice, so one that's already `known` is used wherever it fits.
pub fn rescue(stuck: Machine, known: read Machine? = none) -> (Int, Machine)? {
  require known.map(way => way.serves_breakfast()) else true
  claim if result is some((kept, plan)) {
    plan.serves_breakfast() and plan.shares_start(stuck, kept)
  }

  var start = copy stuck
  loop {
    invariant stuck.grew_from(start)

    kept = start.parts.size
    if known is some(way) and way.grew_from(start) { return (kept, way) }
    if finish(start) is some(plan) { return (kept, plan) }
    if kept == 1 { return none }
    start.cut_back(kept - 1)
  }
}

// Whether there's any way to finish. Unlike `finish` it tries them all, so it suits only the last
// few steps.
pub fn can_finish(machine: Machine) -> Bool {
  claim if result {
    any plan: Machine { plan.serves_breakfast() and plan.grew_from(machine) }
  }

  if promise_of(machine) is none { return false }
  if machine.serves_breakfast() { return true }
  for part in machine.offers() {
    if can_finish(machine.with_part(part)) { return true }
  }

  false
}

// Whether a machine plainly can't be finished, because it's stuck, walled in or too far away.
pub fn is_hopeless(machine: Machine) -> Bool {
  not machine.serves_breakfast() and (promise_of(machine) is none or machine.offers().is_empty())
}

fn search(start: Machine) -> Machine? {
  // A little noise keeps the machines from all being alike. The seed is fixed so that the same
  // question always gets the same answer.
  var noise = random.new(40)
  var machines: List<Machine> = [start]
  for _ in start.parts.size..steps_to_breakfast {
    var attempts = List<Attempt>()
    for machine in machines {
      for part in machine.offers() {
        grown = machine.with_part(part)
        promise = promise_of(grown) else continue
        attempts.push(Attempt { machine: grown, promise: promise + 4.0 * noise.float() })
      }
    }

    attempts.sort_by(attempt => -attempt.promise)
    attempts.truncate(machines_kept)
    machines = attempts.map(attempt => attempt.machine)
  }

  machines.first()
}

// Higher is better, and none means that the machine can't be finished.
fn promise_of(machine: Machine) -> F64? {
  // This leaves out the mallet.
  steps_left = steps_to_breakfast - 1 - machine.parts.size
  if steps_left < 0 or machine.last().device.cracks_egg() {
    return if machine.serves_breakfast() { 0.0 } else { none }
  }

  if machine.is_at_egg() {
    return if steps_left == 0 { 0.0 } else { none }
  }

  Survey { reachable_squares, distance_to_egg } = try survey(machine)
  if reachable_squares < steps_left or distance_to_egg > longest_reach * steps_left { return none }

  // Space is only worth having up to a point, or the small devices would all be spent early.
  space = min(reachable_squares, 3 * steps_left + 4)
  lateness = max(0, distance_to_egg - steps_left)
  small_parts = machine.parts.count(part => part.area().size() == 1)
  F64(space) - 3.0 * F64(lateness) - 0.4 * F64(small_parts)
}

// Floods the free squares from the end of the machine. It's none if the egg is walled off.
fn survey(machine: Machine) -> Survey? {
  var is_blocked = [false; columns * rows]
  for item in machine.room.furniture() { block(edit is_blocked, item.area()) }
  for part in machine.parts { block(edit is_blocked, part.area()) }

  egg = machine.room.egg_stand()
  start = machine.last().target()
  var reached: List<(Square, Int)> = [(start, 0)], visited = 0, distance_to_egg: Int? = none
  is_blocked[index_of(start)] = true
  while reached.get(visited) is some((square, distance)) {
    visited += 1
    for direction in Direction.all {
      next = square.next(direction)
      if egg.has(next) {
        distance_to_egg = distance_to_egg else (distance + 1)
      } else if whole_room.has(next) and not is_blocked[index_of(next)] {
        is_blocked[index_of(next)] = true
        reached.push((next, distance + 1))
      }
    }
  }

  Survey { reachable_squares: reached.size, distance_to_egg: try distance_to_egg }
}

fn block(edit is_blocked: [Bool], area: Area) {
  for y in area.y..area.y + area.height {
    for x in area.x..area.x + area.width { is_blocked[index_of(Square { x, y })] = true }
  }
}

fn index_of(square: Square) -> Int { square.y * columns + square.x }
