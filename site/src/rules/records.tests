import json
import ./codes
import ./machine { Machine }
import ./planner

const winner = "cottage-aabfddaaabacadacccdegcbadeabcaaffejacea"

// Builds a machine after taking some helps, and runs it to its end.
fn played(code: Str, pace: Pace, helps: Int) -> Game {
  machine = codes.decode(code) else panic("not a machine")
  var game = Game(machine.room, pace)
  for _ in 0..helps { game.back_up(1) }
  for part in machine.parts[1..] {
    game.hold_at(game.offers().find(part) else panic("not on offer"))
    expect game.press()
    game.tick(1000)
  }

  game.tick(60_000)
  expect game.run.outcome() is not none
  game
}

test "a record only improves, and belongs to one room and one pace" {
  var records = Records()
  for helps in [4, 2, 3] { records.note(played(winner, :weekday, helps)) }

  expect records.best(:cottage, :weekday) == 2
  expect records.best(:cottage, :late) is none and records.best(:bookshop, :weekday) is none
}

test "a game that's lost or unfinished sets no record" {
  var records = Records()
  records.note(played(each("cottage-a", "cottage-aaaaaaaa", winner[..winner.size - 1]), :late, 0))
  records.note(Game(:cottage, :late))
  expect records == Records()
}

test "records that players have already saved are still read" {
  records = json.decode<Records>(`{"fewest_helps":{"houseboat late":3,"bookshop sunday":0}}`)
  expect records.best(:houseboat, :late) == 3 and records.best(:bookshop, :sunday) == 0
}

test "each hotel room has its own record" {
  plan = planner.finish(Machine(:hotel(500))) else panic("no plan")
  var records = Records()
  records.note(played(codes.encode(plan), :sunday, 8))
  expect json.encode(records) == `{"fewest_helps":{"hotel500 sunday":8}}`
  expect records.best(:hotel(500), :sunday) == 8
  expect records.best(:hotel(500), :weekday) is none and records.best(:hotel(50), :sunday) is none
}
