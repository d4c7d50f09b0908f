// A finished machine for each room, which the page shows off before a game begins.
import ./rules/codes
import ./rules/machine { Machine }
import ./rules/rooms { Room }

pub table showpiece_code(room: Room) -> Str {
  :cottage   => "cottage-aabfddaaabacadacccdegcbadeabcaaffejacea"
  :bookshop  => "bookshop-cbfaccbcbabbfabaefababhfcbbfdagababaaaa"
  :houseboat => "houseboat-baccadaacdbfeacaccacdceebfbdcbebdabdaaa"
}

pub fn showpiece(room: Room) -> Machine {
  codes.decode(showpiece_code(room)) else panic("the showpiece no longer fits the catalog")
}

test "each room's showpiece serves breakfast there" {
  room = each(Room.all)
  expect showpiece(room).room == room and showpiece(room).serves_breakfast()
}
