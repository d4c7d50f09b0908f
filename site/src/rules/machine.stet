// A machine is a chain of parts in a room. This file keeps the rules about what may be added to it.
import ./devices { Device }
import ./grid { Area, Square, whole_room }
import ./parts { Facing, Part }
import ./rooms { Room, alarm }

pub const steps_to_breakfast = 40

pub type Machine { pub readonly room: Room, pub readonly parts: List<Part> }
  claim 1 <= @parts.size <= steps_to_breakfast and @parts[0] == alarm
  claim every part in @parts { whole_room.has(part.corner) }
  // Every device takes exactly what the one before it makes, in the square where that arrives.
  claim every i in 1..@parts.size { @parts[i].device.takes == @parts[i - 1].device.makes }
  claim every i in 1..@parts.size { @parts[i].area().has(@parts[i - 1].target()) }
  // No device is used more often than its stock allows, or at all if it's out of order.
  claim every device: Device { @parts.count(part => part.device == device) <= device.stock }
  claim every part in @parts { not @room.out_of_order().has(part.device) }
  // No part overlaps another, a wall, the furniture or the egg.
  claim every later in 0..@parts.size {
    every earlier in 0..later { not @parts[earlier].area().overlaps(@parts[later].area()) }
  }
  claim every part in @parts { suits(@room, part) }

// A mallet goes on the egg's stand, and any other part has to keep off it.
fn suits(room: Room, part: Part) -> Bool {
  if part.device.cracks_egg() { return part.area() == room.egg_stand() }
  room.has_space_for(part.area()) and not room.egg_stand().overlaps(part.area())
}

pub fn Machine.new(room: Room) -> Machine {
  claim result.room == room and result.parts.size == 1

  Machine { room, parts: [alarm] }
}

pub fn Machine.last(self) -> Part { @parts[@parts.size - 1] }

pub fn Machine.stock_left(self, device: Device) -> Int {
  claim result >= 0
    and result + @parts.count(part => part.device == device) == @room.stock_of(device)

  @room.stock_of(device) - @parts.count(part => part.device == device)
}

// Whether the chain has reached the egg, so that only a mallet can come next.
pub fn Machine.is_at_egg(self) -> Bool { @room.egg_stand().has(@last().target()) }

pub fn Machine.serves_breakfast(self) -> Bool {
  claim result == (@parts.size == 40 and @parts[39].device.makes == :crack)

  @parts.size == steps_to_breakfast and @last().device.cracks_egg()
}

pub fn Machine.grew_from(self, start: Machine) -> Bool {
  claim result == @shares_start(start, start.parts.size)

  size = start.parts.size
  @room == start.room and size <= @parts.size and @parts[..size] == start.parts
}

// Whether two machines are in one room, and have the same first `size` parts.
pub spec fn Machine.shares_start(self, other: Machine, size: Int) -> Bool {
  @room == other.room
    and 1 <= size <= min(@parts.size, other.parts.size)
    and @parts[..size] == other.parts[..size]
}

// The squares that nothing stands on yet.
pub fn Machine.free_squares(self) -> List<Square> {
  whole_room.squares().filter(square => @is_open(square) and not @room.egg_stand().has(square))
}

// Whether an action could still be sent into a square, which may be part of the egg's stand.
fn Machine.is_open(self, square: Square) -> Bool {
  is_furnished = @room.furniture().any(item => item.area().has(square))
  whole_room.has(square) and not is_furnished and not @parts.any(part => part.area().has(square))
}

pub fn Machine.allows(self, part: Part) -> Bool {
  @parts.size < steps_to_breakfast
    and part.device.takes == @last().device.makes
    and part.area().has(@last().target())
    and @stock_left(part.device) > 0
    and suits(@room, part)
    and not @parts.any(other => other.area().overlaps(part.area()))
    and (part.device.cracks_egg() or @is_open(part.target()))
}

// The parts that could be bolted on next.
pub fn Machine.offers(self) -> List<Part> {
  claim every part in result { @allows(part) }

  @candidates().filter(part => @allows(part))
}

// Each way to put a device on the end of the chain, whether or not there's room for it.
fn Machine.candidates(self) -> List<Part> {
  claim every device: Device { @is_covered(device, result) }

  last = @last()
  var candidates = List<Part>()
  for at, device in Device.all {
    invariant every earlier in Device.all[..at] { @is_covered(earlier, candidates) }

    if device.takes != last.device.makes { continue }
    if device.cracks_egg() {
      candidates.push(Part { device, corner: @room.egg_corner() })
    } else {
      candidates.append(placements(device, last))
    }
  }

  candidates
}

// Whether a list has each way to put this device next.
spec fn Machine.is_covered(self, device: Device, parts: [Part]) -> Bool {
  if device.takes != @last().device.makes { return true }
  if device.cracks_egg() {
    return parts.has(Part { device, corner: @room.egg_corner() })
  }

  every part in placements(device, @last()) { parts.has(part) }
}

// A device carries on the way that the action was going. If that's up or down, it can face either
// way.
fn placements(device: Device, last: Part) -> List<Part> {
  proved require whole_room.has(last.corner)
  claim never panics
  claim every facing: Facing { has_placements(result, device, last, facing) }

  var parts = List<Part>()
  for at, facing in Facing.all {
    invariant every earlier in Facing.all[..at] { has_placements(parts, device, last, earlier) }

    is_reversed = facing != last.facing
    if is_reversed and not last.is_turned { continue }
    parts.push(Part.with_inlet(last.target(), device, facing, false))

    // A narrow device that turns ends up in the same place whichever way it faces.
    if is_reversed and device.shape.width == 1 { continue }
    parts.push(Part.with_inlet(last.target(), device, facing, true))
  }

  parts
}

spec fn has_placements(parts: [Part], device: Device, last: Part, facing: Facing) -> Bool {
  if facing != last.facing and not last.is_turned { return true }
  is_repeat = facing != last.facing and device.shape.width == 1
  parts.has(Part.with_inlet(last.target(), device, facing, false))
    and (is_repeat or parts.has(Part.with_inlet(last.target(), device, facing, true)))
}

// Returns false, and changes nothing, if the part isn't allowed.
pub fn Machine.bolt(edit self, part: Part) -> Bool {
  claim result == old @allows(part) and @room == old @room
  claim if result { @parts == old @parts + [part] } else { identical(self, old self) }

  if not @allows(part) { return false }
  @parts.push(part)
  true
}

// A copy of the machine, with one of its offers bolted on.
pub fn Machine.with_part(self, part: Part) -> Machine {
  claim result.room == @room and result.parts == @parts + [part]

  var grown = copy self
  if not grown.bolt(part) { panic("the part isn't on offer") }
  grown
}

// Takes off every part after the first `size`, which puts them back in stock.
pub fn Machine.cut_back(edit self, size: Int) {
  require 1 <= size <= @parts.size
  claim @parts == (old @parts)[..size] and @room == old @room

  @parts.truncate(size)
}

// These say what a player would see if the rules were broken, without the tests that the code uses.

pub proof fn no_square_is_shared(machine: Machine, first: Size, second: Size, square: Square) {
  require first < second < machine.parts.size
  claim not (machine.parts[first].area().has(square) and machine.parts[second].area().has(square))
}

pub proof fn an_offer_is_in_stock(machine: Machine, part: Part) {
  require machine.offers().has(part)
  claim machine.parts.count(other => other.device == part.device) < part.device.stock
  claim not machine.room.out_of_order().has(part.device)
  claim part.device.takes == machine.parts[machine.parts.size - 1].device.makes
}

pub proof fn an_offer_covers_only_free_squares(machine: Machine, part: Part, square: Square) {
  require machine.offers().has(part) and part.area().has(square)
  claim whole_room.has(square)
  claim every other in machine.parts { not other.area().has(square) }
  claim every item in machine.room.furniture() { not item.area().has(square) }
  claim machine.room.egg_stand().has(square) == part.device.cracks_egg()
}

pub proof fn nothing_follows_the_crack(machine: Machine, step: Size) {
  require step < machine.parts.size and machine.parts[step].device.cracks_egg()
  claim step == machine.parts.size - 1
}

spec fn is_free(machine: Machine, square: Square) -> Bool {
  whole_room.has(square)
    and machine.room.furniture().all(item => not item.area().has(square))
    and machine.parts.all(part => not part.area().has(square))
}

pub proof fn an_offer_sends_its_action_to_a_free_square(machine: Machine, part: Part) {
  require machine.offers().has(part) and not part.device.cracks_egg()
  claim is_free(machine, part.target())
}

// These say that nothing is held back, which the claims above would allow.

spec fn is_vacant(machine: Machine, area: Area) -> Bool {
  every square: Square {
    if area.has(square) {
      is_free(machine, square) and not machine.room.egg_stand().has(square)
    }
  }
}

spec fn is_same_move(a: Part, b: Part) -> Bool {
  a.device == b.device and a.area() == b.area() and a.target() == b.target()
}

pub proof fn whatever_fits_is_offered(
  machine: Machine,
  device: Device,
  facing: Facing,
  is_turned: Bool,
) {
  spec last = machine.last()
  spec part = Part.with_inlet(last.target(), device, facing, is_turned)

  require machine.parts.size < 40 and device.takes == last.device.makes and not device.cracks_egg()
  require machine.parts.count(other => other.device == device) < device.stock
  require not machine.room.out_of_order().has(device)
  require is_vacant(machine, part.area()) and is_free(machine, part.target())

  // A device can't face back the way that the action came.
  require facing.ahead.dx != -last.exit().dx

  claim machine.offers().any(offer => is_same_move(offer, part))

  prove whole_room.has(last.corner)
  prove last.target() returns _
  vacant_area_is_clear(machine, part.area())
  prove machine.allows(part)

  // Of two ways to face that come to the same thing, only one is offered.
  spec is_repeat = is_turned and device.shape.width == 1
  spec offer =
    Part.with_inlet(last.target(), device, if is_repeat { last.facing } else { facing }, is_turned)
  prove is_same_move(offer, part)
  prove machine.allows(offer)
  prove placements(device, last).has(offer)
  prove machine.candidates().has(offer)
  prove machine.offers().has(offer)
}

proof fn vacant_area_is_clear(machine: Machine, area: Area) {
  require is_vacant(machine, area)
  claim machine.room.has_space_for(area) and not machine.room.egg_stand().overlaps(area)
  claim every part in machine.parts { not part.area().overlaps(area) }

  // Two opposite corners are in the room, so all of it is.
  prove is_free(machine, Square { x: area.x, y: area.y })
  prove is_free(machine, Square { x: area.x + area.width - 1, y: area.y + area.height - 1 })
}

pub proof fn the_egg_can_be_cracked_once_it_is_reached(machine: Machine, mallet: Device) {
  require machine.is_at_egg() and machine.parts.size < 40
  require mallet.cracks_egg() and mallet.takes == machine.last().device.makes
  claim machine.offers().has(Part { device: mallet, corner: machine.room.egg_corner() })

  prove every i in 0..machine.parts.size { not machine.parts[i].device.cracks_egg() } by {
    if machine.parts[i].device.cracks_egg() { nothing_follows_the_crack(machine, i) }
  }

  prove machine.stock_left(mallet) > 0
  prove every other in machine.parts { not other.area().overlaps(machine.room.egg_stand()) }
  prove machine.allows(Part { device: mallet, corner: machine.room.egg_corner() })
  prove machine.candidates().has(Part { device: mallet, corner: machine.room.egg_corner() })
}
