import ./samples { machine_of }

test "a replay fires every part once, in the order that they were bolted on" {
  machine = machine_of(each("cottage-", "cottage-aaaaaaaa"))
  var replay = Replay(machine), order = List<Int>()
  while not replay.is_over() {
    replay.tick(50)
    if replay.run.steps() > order.size { order.push(replay.run.current()) }
  }

  expect order == List.filled_by(machine.parts.size, i => i)
  expect replay.run.fired() == machine.parts and replay.run.outcome() is not none
}

test "each part takes a second, and the last takes three" {
  var replay = Replay(machine_of("cottage-aa"))
  for playhead in [0, 1000, 2000, 2333, 2666, 3000, 3000] {
    replay.tick(1000)
    expect replay.run.playhead == playhead
  }
}
