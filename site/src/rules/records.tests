import json
import ./codes
import ./machine { Machine }
import ./parts { Part }
import ./planner

const winner = "cottage-aabfddaaabacadacccdegcbadeabcaaffejacea"

// Builds a machine after taking some helps, and runs it to its end.
fn played(code: Str, pace: Pace, helps: Int) -> Game {
  machine = codes.decode(code) else panic("not a machine")
  var game = Game(machine.room, pace)
  for _ in 0..helps { game.back_up(1) }
  build(edit game, machine.parts[1..])
  game.tick(60_000)
  expect game.run.outcome() is not none
  game
}

fn build(edit game: Game, parts: [Part]) {
  for part in parts {
    game.hold_at(game.offers().find(part) else panic("not on offer"))
    expect game.press()
    game.tick(1000)
  }
}

test "a record only improves, and belongs to one room and one pace" {
  var records = Records()
  for helps in [4, 2, 3] { records.note(played(winner, :weekday, helps)) }

  expect records.best(:cottage, :weekday) == 2
  expect records.best(:cottage, :late) is none and records.best(:bookshop, :weekday) is none
}

test "a game that's lost or unfinished sets no record" {
  var records = Records()
  records.note(played(each("cottage-a", "cottage-aaaaaaaa", winner[..winner.size - 1]), :late, 0))
  records.note(Game(:cottage, :late))
  expect records == Records()
}

test "records that players have already saved are still read" {
  records = json.decode<Records>(`{"fewest_helps":{"houseboat late":3,"bookshop sunday":0}}`)
  expect records.best(:houseboat, :late) == 3 and records.best(:bookshop, :sunday) == 0
}

test "each hotel room has its own record" {
  plan = planner.finish(Machine(:hotel(500))) else panic("no plan")
  var records = Records()
  records.note(played(codes.encode(plan), :sunday, 8))
  expect json.encode(records) == `{"fewest_helps":{"hotel500 sunday":8}}`
  expect records.best(:hotel(500), :sunday) == 8
  expect records.best(:hotel(500), :weekday) is none and records.best(:hotel(50), :sunday) is none
}

// Each pace that the cottage has a record at, once this game has run to its end.
fn recorded_paces(take game: Game) -> List<Pace> {
  game.tick(60_000)
  var records = Records()
  records.note(game)
  Pace.all.filter(pace => records.best(:cottage, pace) is not none)
}

table recorded_for(first: Pace, step: Int, second: Pace) -> Pace {
  _        | 1      | :sunday  => :sunday
  _        | 1      | :weekday => :weekday
  _        | 1      | :late    => :late
  :sunday  | _      | _        => :sunday
  _        | 2..=38 | :sunday  => :sunday
  :weekday | _      | _        => :weekday
  _        | 2..=38 | :weekday => :weekday
  _        | _      | _        => :late
}

test "a win with a change of pace is recorded at the slowest pace that a choice was made at" {
  (first, step, second) = (each(Pace.all), each(1, 2, 38, 39, 40), each(Pace.all))
  machine = codes.decode(winner) else panic("not a machine")
  var game = Game(:cottage, first)
  build(edit game, machine.parts[1..step])
  game.choose_pace(second)
  build(edit game, machine.parts[step..])
  expect recorded_paces(game) == [recorded_for(first, step, second)]
}

test "a slow pace counts however briefly it took over, and not if it was canceled" {
  machine = codes.decode(winner) else panic("not a machine")
  var game = Game(:cottage, :late)
  build(edit game, machine.parts[1..20])
  game.choose_pace(:sunday)
  way = each("cancel", "bolt", "back up")
  if way == "bolt" { build(edit game, machine.parts[20..21]) }
  if way == "back up" { game.back_up(20) }
  game.choose_pace(:late)
  game.back_up(20)
  build(edit game, machine.parts[20..])
  expect recorded_paces(game) == [if way == "cancel" { Pace.late } else { Pace.sunday }]
}
