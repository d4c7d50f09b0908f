// A machine written short enough for a link, such as "cottage-adb" or "hotel9-ca". Each letter is
// the position of a part among its offers, so a code can't describe a machine that breaks the
// rules.
import ./machine { Machine }
import ./rooms { Room }

pub fn encode(machine: Machine) -> Text {
  var code = "{machine.room.name()}-", so_far = Machine(machine.room)
  for part in machine.parts[1..] {
    position = so_far.offers().find(part) else panic("the part was never on offer")
    code.push('a' + u8(position))
    so_far = so_far.with_part(part)
  }

  code
}

pub fn decode(code: Str) -> Machine? {
  (room_name, letters) = code.cut('-')
  var machine = Machine(try Room.from_name(room_name))
  for letter in (try letters).bytes {
    machine = machine.with_part(try machine.offers().get(Int(letter) - 'a'))
  }

  machine
}
