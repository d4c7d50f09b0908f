// Which hotel room belongs to which day. A day is a date on the player's own calendar, counted from
// 1 January 1970.
import time
import ./hotel { RoomNumber, last_room }

// 1 January 2027.
const opening_day = 20_819

pub fn number_for(day: Int) -> RoomNumber { 1 + (day - opening_day).floor_mod(last_room) }

pub proof fn each_day_has_the_next_room(day: time.DayNumber) {
  claim number_for(opening_day) == 1
  claim number_for(day + 1) == if number_for(day) == 999 { 1 } else { number_for(day) + 1 }
}
