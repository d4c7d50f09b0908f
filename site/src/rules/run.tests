import ./rooms { homes }
import ./samples { plan_for }

fn finished(machine: Machine) -> Run {
  var run = Run(machine)
  run.play_to(Int.max_value())
  run
}

test "a part counts as a step from its first tick" {
  var run = Run(plan_for(:cottage, steps: 3))
  for (tick, steps) in [(0, 0), (1, 1), (1000, 1), (1001, 2), (2500, 3), (9999, 3)] {
    run.play_to(tick)
    expect run.steps() == steps and run.fired() == run.machine.parts[..steps]
  }
}

test "only the current part is partway through" {
  var run = Run(plan_for(:cottage, steps: 3))
  run.play_to(1250)
  expect (run.progress(0), run.progress(1), run.progress(2)) == (1000, 250, 0)
  expect run.current() == 1 and run.outcome() is none
}

test "a machine that's cut short has stalled, and a whole one serves breakfast" {
  expect finished(plan_for(:cottage, steps: 39)).outcome() == :stalled
  expect finished(plan_for(:cottage)).outcome() == :breakfast
}

test "a fortieth part that isn't the mallet is too late" {
  machine = plan_for(:cottage, steps: 37)
  late = machine.offers()
    .map(part => machine.with_part(part))
    .flat_map(grown => grown.offers().map(part => grown.with_part(part)))
    .flat_map(grown => grown.offers().map(part => grown.with_part(part)))
    .filter(grown => not grown.last().device.cracks_egg())
  expect not late.is_empty()
  expect late.all(grown => finished(grown).outcome() == :too_late and grown.offers().is_empty())
}

test "a machine that runs out of offers ends at a dead end, unless it met the egg" {
  var machine = Machine(each(homes))
  while machine.offers().last() is some(part) { machine = machine.with_part(part) }
  expected = if machine.last().device.cracks_egg() { Outcome.too_soon } else { Outcome.dead_end }
  expect finished(machine).outcome() == expected
}
