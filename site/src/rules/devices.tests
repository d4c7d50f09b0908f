test "each action has four devices that take it, four that make it, and one mallet" {
  action = each(handed_on)
  expect successors(action).size == 4
  expect Device.all.count(device => device.makes == action and device != :alarm_clock) == 4
  expect Device.all.count(device => device.takes == action and device.cracks_egg()) == 1
}

test "each action can be sent on both up and down" {
  turns = successors(each(handed_on)).map(device => device.turn)
  expect turns.has(:up) and turns.has(:down)
}

test "water never runs uphill" {
  expect Device.all.all(device => device.makes != :drip or device.turn == :down)
}

expect successors(:crack).is_empty()
expect successors(:sunrise) == [:alarm_clock]
expect successors(each(handed_on)).all(device => device.stock is 2 | 3)
