// A finished machine for each of the three homes, which the page shows off before a game begins. A
// hotel room has only its alarm, so as to give nothing away.
import ./rules/codes
import ./rules/machine { Machine }
import ./rules/rooms { Room, homes }

pub table showpiece_code(room: Room) -> Str? {
  :cottage   => "cottage-aabfddaaabacadacccdegcbadeabcaaffejacea"
  :bookshop  => "bookshop-cbfaccbcbabbfabaefababhfcbbfdagababaaaa"
  :houseboat => "houseboat-baccadaacdbfeacaccacdceebfbdcbebdabdaaa"
  :hotel(_)  => none
}

pub fn has_showpiece(room: Room) -> Bool { showpiece_code(room) is not none }

pub fn showpiece(room: Room) -> Machine {
  code = showpiece_code(room) else return Machine(room)
  codes.decode(code) else panic("the showpiece no longer fits the catalog")
}

test "each home's showpiece serves breakfast there" {
  room = each(homes)
  expect showpiece(room).room == room and showpiece(room).serves_breakfast()
}
