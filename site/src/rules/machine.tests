import ./grid { Area }

// Builds by taking the offer at each position in turn, for as long as there are any.
fn built(room: Room, choices: [u8]) -> Machine {
  var machine = Machine(room)
  for choice in choices {
    offers = machine.offers()
    if offers.is_empty() { break }
    expect machine.bolt(offers[Int(choice) % offers.size])
  }

  machine
}

fn described(part: Part) -> Text { "{part.device.name} {part.target().x},{part.target().y}" }

// A slow model, which tries every device every way round and compares it square by square.
fn possible_moves(machine: Machine) -> Set<(Device, Area, Square)> {
  last = machine.last()
  egg = machine.room.egg_stand().squares()
  furniture = machine.room.furniture().flat_map(item => item.area().squares())
  taken = furniture + machine.parts.flat_map(part => part.area().squares())
  open = whole_room.squares().filter(square => not taken.has(square))

  var moves = Set<(Device, Area, Square)>()
  for device in Device.all {
    uses = machine.parts.count(part => part.device == device)
    if device.takes != last.device.makes or uses == device.stock or device.cracks_egg() { continue }
    for facing in Facing.all {
      if facing.ahead.dx == -last.exit().dx { continue }
      for is_turned in [false, true] {
        part = Part.with_inlet(last.target(), device, facing, is_turned)
        fits = part.area().squares().all(square => open.has(square) and not egg.has(square))
        if fits and open.has(part.target()) { moves.add((device, part.area(), part.target())) }
      }
    }
  }

  moves
}

test "the offers are all the moves that a slow model finds, once each" (
  room: Room,
  choices: List<u8>,
) {
  machine = built(room, choices[..min(choices.size, 38)])
  offers = machine.offers().filter(part => not part.device.cracks_egg())
  expected = possible_moves(machine)
  expect offers.size == expected.size
  expect Set.of(offers.map(part => (part.device, part.area(), part.target()))) == expected
}

test "the first offers all take the alarm's ring" {
  expect Machine(:cottage).offers().map(described) == [
    "parrot 1,5", "parrot 3,5", "parrot 2,4",
    "onion 1,5", "onion 3,5",
    "cat 0,5", "cat 4,5", "cat 3,6",
    "hamster 0,4", "hamster 1,3", "hamster 4,4", "hamster 3,3",
  ]
}

test "a part is refused if it takes the wrong action or misses the one that's sent" {
  var machine = Machine(:cottage)
  expect not machine.bolt(Part { device: :kettle, corner: Square { x: 2, y: 5 } })
  expect not machine.bolt(Part { device: :parrot, corner: Square { x: 3, y: 5 } })
  expect not machine.bolt(Part { device: :ring_mallet, corner: Square { x: 2, y: 4 } })
  expect machine.parts == [alarm]
}

test "a device runs out, and comes back when it's unbolted" {
  var machine = Machine(:cottage)
  for x in [2, 4, 6] {
    expect machine.bolt(Part { device: :parrot, corner: Square { x, y: 5 } })
    expect machine.bolt(Part { device: :trumpet, corner: Square { x: x + 1, y: 5 } })
  }

  expect machine.stock_left(:parrot) == 0
  expect Set.of(machine.offers().map(part => part.device.name))
    == Set.of(["onion", "cat", "hamster"])
  machine.cut_back(5)
  expect machine.stock_left(:parrot) == 1
  expect machine.offers().any(part => part.device == :parrot)
}

test "at the egg, the one offer is the mallet for the action that arrives" {
  var machine = Machine(:cottage)
  for x in [2, 4, 6] {
    expect machine.bolt(Part { device: :parrot, corner: Square { x, y: 5 } })
    expect machine.bolt(Part { device: :trumpet, corner: Square { x: x + 1, y: 5 } })
  }

  expect machine.bolt(Part { device: :cat, corner: Square { x: 8, y: 5 } })
  expect not machine.is_at_egg()
  expect machine.bolt(Part { device: :xylophone, corner: Square { x: 10, y: 5 }, is_turned: true })
  expect machine.is_at_egg()
  mallet = Part { device: :ring_mallet, corner: Square { x: 10, y: 6 } }
  expect machine.offers() == [mallet]
  expect machine.bolt(mallet)
  expect machine.offers().is_empty()
}

test "each part uses up its own squares" {
  var machine = Machine(:cottage)
  expect machine.free_squares().size == 96
  expect machine.bolt(Part { device: :hamster, corner: Square { x: 2, y: 4 } })
  expect machine.free_squares().size == 92
}
