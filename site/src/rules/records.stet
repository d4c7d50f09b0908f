// The fewest helps that breakfast has been served with, in each room and at each pace.
import json { Json }
import ./game { Pace }
import ./rooms { Room }

pub data Records { fewest_helps: Map<Text, Int> = Map() }
Records is Json

fn key_for(room: Room, pace: Pace) -> Text { "{room.name} {pace.name}" }

pub fn Records.best(self, room: Room, pace: Pace) -> Int? { @fewest_helps.get(key_for(room, pace)) }

pub fn Records.note(edit self, room: Room, pace: Pace, helps: Int) {
  @fewest_helps[key_for(room, pace)] = min(helps, @best(room, pace) else helps)
}

test "a record only improves, and belongs to one room and one pace" {
  var records = Records {}
  for helps in [4, 2, 3] { records.note(:cottage, :weekday, helps) }

  expect records.best(:cottage, :weekday) == 2
  expect records.best(:cottage, :late) is none and records.best(:bookshop, :weekday) is none
}
