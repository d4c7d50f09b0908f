import random
import ./rooms { Room, homes }
import ./samples { plan_for }

// Tries every way to go on, and rules none out early.
fn can_finish_slowly(machine: Machine) -> Bool {
  machine.serves_breakfast()
    or machine.offers().any(part => can_finish_slowly(machine.with_part(part)))
}

test "every home can be finished" {
  plan = plan_for(each(homes))
  expect plan.parts.size == 40
  expect plan.parts.find_where(part => part.device.cracks_egg()) == 39
}

test "near the end, the quick check agrees with trying everything" {
  plan = plan_for(each(homes))
  for size in 34..40 {
    var machine = copy plan
    machine.cut_back(size)
    expect can_finish(machine)
    for part in machine.offers() {
      expect can_finish(machine.with_part(part)) == can_finish_slowly(machine.with_part(part))
    }
  }
}

test "a machine that has gone wrong is rescued from an earlier step" {
  var stuck = Machine(each(homes))
  while stuck.offers().first() is some(part) { stuck = stuck.with_part(part) }
  expect finish(stuck) is none

  (kept, plan) = rescue(stuck) else panic("no rescue")
  expect kept < stuck.parts.size
  expect plan.serves_breakfast() and plan.parts[..kept] == stuck.parts[..kept]
}

test "a machine that can still be finished is rescued where it is" {
  expect rescue(plan_for(:cottage, steps: 37)).map(found => found.0) == 37
}

// Builds at random, and takes no notice of the planner, until a machine arrives at the egg.
fn stumbled_on_egg(room: Room, seed: u64) -> Machine {
  var dice = random.new(seed), machine = Machine(room)
  while not machine.is_at_egg() {
    offers = machine.offers()
    if offers.is_empty() {
      machine.cut_back(1 + dice.below(machine.parts.size))
    } else {
      machine = machine.with_part(offers[dice.below(offers.size)])
    }
  }

  machine
}

// Wins are too rare to stumble on, but these are the grounds on which one would be ruled out.
test "at any step, a way that leads to the egg isn't thought walled off, cramped or too long" (
  room: Room,
  seed: u64,
) {
  set_time_limit(120s)
  var machine = stumbled_on_egg(room, seed)
  for steps_taken in 1..machine.parts.size {
    machine.cut_back(machine.parts.size - 1)
    found = survey(machine) else panic("the egg is thought to be walled off")
    expect found.reachable_squares >= steps_taken
    expect found.distance_to_egg <= longest_reach * steps_taken
  }
}
