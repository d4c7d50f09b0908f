import json
import ./machine { Machine }
import ./planner
import ./rooms { Room }

// 9 January 2027.
const ninth = 20_827

// Builds this many steps of the hen's machine, and runs it to its end.
fn played(room: Room, steps: Int = 40) -> Game {
  plan = planner.finish(Machine(room)) else panic("no plan")
  var game = Game(room, :late)
  for part in plan.parts[1..steps] {
    game.hold_at(game.offers().find(part) else panic("not on offer"))
    expect game.press()
    game.tick(1000)
  }

  game.tick(60_000)
  game
}

test "only a win in the room of the alarm's day earns a morning, and only once" {
  var mornings = Mornings()
  for game in [
    played(:hotel(8)),
    played(:hotel(10)),
    played(:cottage),
    played(:hotel(9), steps: 39),
  ] {
    mornings.note(game, ninth)
  }

  expect mornings == Mornings()
  for _ in 0..2 { mornings.note(played(:hotel(9)), ninth) }

  expect json.encode(mornings) == `{"days":[20827]}`
}

test "a run goes on from room 999 to room 1, in whichever order they were won" {
  var mornings = Mornings()
  mornings.note(played(:hotel(1)), ninth - 8)
  mornings.note(played(:hotel(999)), ninth - 9)
  expect mornings.in_a_row(ninth - 8) == 2
}

fn run_on_the_twelfth(days: [Int]) -> Int { Mornings { days: Set.of(days) }.in_a_row(12) }

test run_on_the_twelfth {
  []              => 0
  [12]            => 1
  [11]            => 1
  [9, 10]         => 0
  [9, 10, 12]     => 1
  [11, 8, 12, 10] => 3
  // A traveler's calendar can go back a day.
  [11, 12, 13]    => 2
  [13]            => 0
}
