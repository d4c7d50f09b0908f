import ./samples { built, machine_of }

test "any machine is read back from its code" (room: Room, choices: List<u8>) {
  machine = built(room, choices)
  expect decode(encode(machine)) == machine
}

test "any letters at all are either refused or read exactly" (letters: Text) {
  code = "cottage-{letters}"
  if decode(code) is some(machine) { expect encode(machine) == code }
}

test "a code names each part by its place among the offers" {
  machine = machine_of("cottage-ca")
  expect machine.parts.map(part => part.device.name) == ["alarm_clock", "onion", "umbrella"]
}

test "a code can't go on past the crack, or past step forty" {
  code = each("cottage-aaaaaaaa", "cottage-aabfddaaabacadacccdegcbadeabcaaffejaaaa")
  expect decode(code) is not none and decode("{code}a") is none
}

expect decode(each("", "cottage", "castle-a", "cottage-z", "cottage-A", "cottage-é")) is none

test "a hotel's code has the room's number" {
  expect encode(Machine(:hotel(9))) == "hotel9-" and decode("hotel999-a")?.room == Room.hotel(999)
  expect decode(each("hotel-a", "hotel0-a", "hotel1000-a", "hotelx-a", "hotel9", "cottage9-a"))
    is none
}
