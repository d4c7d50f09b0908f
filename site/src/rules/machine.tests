import ./hotel { RoomNumber }
import ./samples { built }

fn described(part: Part) -> Text { "{part.device.name} {part.target().x},{part.target().y}" }

// A slow model, which tries every device every way round and compares it square by square.
fn possible_moves(machine: Machine) -> Set<(Device, Area, Square)> {
  last = machine.last()
  egg = machine.room.egg_stand().squares()
  furniture = machine.room.furniture().flat_map(item => item.area().squares())
  taken = furniture + machine.parts.flat_map(part => part.area().squares())
  open = whole_room.squares().filter(square => not taken.has(square))

  var moves = Set<(Device, Area, Square)>()
  for device in Device.all {
    uses = machine.parts.count(part => part.device == device)
    if machine.room.out_of_order().has(device) { continue }
    if device.takes != last.device.makes or uses == device.stock or device.cracks_egg() { continue }
    for facing in Facing.all {
      if facing.ahead.dx == -last.exit().dx { continue }
      for is_turned in [false, true] {
        part = Part.with_inlet(last.target(), device, facing, is_turned)
        fits = part.area().squares().all(square => open.has(square) and not egg.has(square))
        if fits and open.has(part.target()) { moves.add((device, part.area(), part.target())) }
      }
    }
  }

  moves
}

test "the offers are all the moves that a slow model finds, once each" (
  room: Room,
  choices: List<u8>,
) {
  machine = built(room, choices[..min(choices.size, 38)])
  offers = machine.offers().filter(part => not part.device.cracks_egg())
  expected = possible_moves(machine)
  expect offers.size == expected.size
  expect Set.of(offers.map(part => (part.device, part.area(), part.target()))) == expected
}

test "the first offers all take the alarm's ring" {
  expect Machine(:cottage).offers().map(described) == [
    "parrot 4,6", "parrot 3,5",
    "onion 4,6", "onion 3,7",
    "cat 5,6", "cat 4,7",
    "hamster 5,5", "hamster 4,4",
  ]
}

test "a part is refused if it takes the wrong action or misses the one that's sent" {
  var machine = Machine(:cottage)
  expect not machine.bolt(Part { device: :kettle, corner: Square { x: 3, y: 6 } })
  expect not machine.bolt(Part { device: :parrot, corner: Square { x: 3, y: 5 } })
  expect not machine.bolt(Part { device: :ring_mallet, corner: Square { x: 3, y: 6 } })
  expect machine.parts == [alarm]
}

// Three parrots and three trumpets in a row, which stop one square short of the egg.
fn duets() -> Machine {
  var machine = Machine(:cottage)
  for x in [3, 5, 7] {
    expect machine.bolt(Part { device: :parrot, corner: Square { x, y: 6 } })
    expect machine.bolt(Part { device: :trumpet, corner: Square { x: x + 1, y: 6 } })
  }

  machine
}

test "a device runs out, and comes back when it's unbolted" {
  var machine = duets()
  expect machine.stock_left(:parrot) == 0
  expect machine.offers().map(described) == ["onion 10,6", "onion 9,7"]
  machine.cut_back(5)
  expect machine.stock_left(:parrot) == 1
  expect machine.offers().any(part => part.device == :parrot)
}

test "at the egg, the one offer is the mallet for the action that arrives" {
  var machine = duets()
  expect not machine.is_at_egg()
  expect machine.bolt(Part { device: :onion, corner: Square { x: 9, y: 6 } })
  expect machine.is_at_egg()
  mallet = Part { device: :drip_mallet, corner: Square { x: 10, y: 6 } }
  expect machine.offers() == [mallet]
  expect machine.bolt(mallet)
  expect machine.offers().is_empty()
  expect not machine.serves_breakfast()
}

test "each part uses up its own squares" {
  var machine = Machine(:cottage)
  expect machine.free_squares().size == 96
  expect machine.bolt(Part { device: :hamster, corner: Square { x: 3, y: 5 } })
  expect machine.free_squares().size == 92
}

test "in any hotel room, what's out of order has no stock and is never offered" (
  number: RoomNumber,
  choices: List<u8>,
) {
  machine = built(:hotel(number), choices)
  for device in machine.room.out_of_order() {
    expect machine.stock_left(device) == 0
    expect not (machine.parts + machine.offers()).any(part => part.device == device)
  }
}
