// What's chosen for the next game, and the machine that the title screen shows.
import ../rules/calendar
import ../rules/game { Pace }
import ../rules/hotel
import ../rules/replay { Replay }
import ../rules/rooms { Room }
import ../showpieces { has_showpiece, showpiece }
import ./today

pub var room = Room.cottage
pub var pace = Pace.weekday
pub var on_show = Replay(showpiece(@room))

// What's in the "Room number" field. While that isn't a room, `room` is the last one that was.
pub var room_entry = ""
pub live is_entry_wrong = @room is :hotel(_) and hotel.read_number(@room_entry.trim()) is none

pub fn choose_room(room: Room) {
  @room = room
  @on_show = Replay(showpiece(room))
  if room is :hotel(number) { @room_entry = "{number}" }
}

pub fn choose_todays_room() {
  choose_room(:hotel(calendar.number_for(today.current_day())))
}

pub fn enter_room_number(entry: Str) {
  if hotel.read_number(entry.trim()) is some(number) { choose_room(:hotel(number)) }
  @room_entry = entry
}

pub fn choose_pace(pace: Pace) { @pace = pace }

// Goes on with this replay in place of the room's showpiece, until a room is chosen again.
pub fn replace_showpiece(replay: Replay) {
  if has_showpiece(@room) { @on_show = replay }
}

// The machine is shown over and over.
pub fn tick(ms: u16) {
  @on_show.tick(ms)
  if @on_show.is_over() { @on_show = Replay(@on_show.run.machine) }
}
