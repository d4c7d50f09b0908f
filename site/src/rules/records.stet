// The fewest helps that breakfast has been served with, in each room and at each pace.
import json { Json }
import ./game { Game, Pace }
import ./rooms { Room }

pub type Records { fewest_helps: Map<Text, Int> = Map() }
pub Records is Json

pub fn Records.new() -> Records { Records {} }

fn key_for(room: Room, pace: Pace) -> Text { "{room.name()} {pace.name}" }

pub fn Records.best(self, room: Room, pace: Pace) -> Int? { @fewest_helps.get(key_for(room, pace)) }

// Only a game that served breakfast counts. It's the game that says where, at what pace and with
// how much help, so that a caller can't get those wrong.
pub fn Records.note(edit self, game: Game) {
  claim every room: Room {
    every pace: Pace {
      was = old @best(room, pace)
      is_its_own = room == game.run.machine.room and pace == game.slowest_pace
      if is_its_own and game.run.outcome() == :breakfast {
        @best(room, pace) == min(game.helps, was else game.helps)
      } else {
        @best(room, pace) == was
      }
    }
  }

  // A record is never lost or made worse.
  claim every key, helps in old @fewest_helps {
    @fewest_helps.get(key) is some(now) and now <= helps
  }

  if game.run.outcome() != :breakfast { return }
  (room, pace) = (game.run.machine.room, game.slowest_pace)
  @fewest_helps[key_for(room, pace)] = min(game.helps, @best(room, pace) else game.helps)
}
