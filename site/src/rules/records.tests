import json
import ./samples { bolt_on, cottage_winner, machine_of, plan_for, played, winning_letters }

test "a record only improves, and belongs to one room and one pace" {
  var records = Records()
  for helps in [4, 2, 3] {
    records.note(played(cottage_winner(), pace: :weekday, helps: helps))
  }

  expect records.best(:cottage, :weekday) == 2
  expect records.best(:cottage, :late) is none and records.best(:bookshop, :weekday) is none
}

test "a game that's lost or unfinished sets no record" {
  var records = Records()
  records.note(played(machine_of("cottage-{each("a", "aaaaaaaa", winning_letters[..38])}")))
  records.note(Game(:cottage, :late))
  expect records == Records()
}

test "records that players have already saved are still read" {
  records = json.decode<Records>(`{"fewest_helps":{"houseboat late":3,"bookshop sunday":0}}`)
  expect records.best(:houseboat, :late) == 3 and records.best(:bookshop, :sunday) == 0
}

test "each hotel room has its own record" {
  var records = Records()
  records.note(played(plan_for(:hotel(500)), pace: :sunday, helps: 8))
  expect json.encode(records) == `{"fewest_helps":{"hotel500 sunday":8}}`
  expect records.best(:hotel(500), :sunday) == 8
  expect records.best(:hotel(500), :weekday) is none and records.best(:hotel(50), :sunday) is none
}

// Each pace that the cottage has a record at, once this game has run to its end.
fn recorded_paces(take game: Game) -> List<Pace> {
  game.tick(60_000)
  var records = Records()
  records.note(game)
  Pace.all.filter(pace => records.best(:cottage, pace) is not none)
}

table recorded_for(first: Pace, step: Int, second: Pace) -> Pace {
  _        | 1      | :sunday  => :sunday
  _        | 1      | :weekday => :weekday
  _        | 1      | :late    => :late
  :sunday  | _      | _        => :sunday
  _        | 2..=38 | :sunday  => :sunday
  :weekday | _      | _        => :weekday
  _        | 2..=38 | :weekday => :weekday
  _        | _      | _        => :late
}

test "a win with a change of pace is recorded at the slowest pace that a choice was made at" {
  (first, step, second) = (each(Pace.all), each(1, 2, 38, 39, 40), each(Pace.all))
  machine = cottage_winner()
  var game = Game(:cottage, first)
  bolt_on(edit game, machine.parts[1..step])
  game.choose_pace(second)
  bolt_on(edit game, machine.parts[step..])
  expect recorded_paces(game) == [recorded_for(first, step, second)]
}

test "a slow pace counts however briefly it took over, and not if it was canceled" {
  machine = cottage_winner()
  var game = Game(:cottage, :late)
  bolt_on(edit game, machine.parts[1..20])
  game.choose_pace(:sunday)
  way = each("cancel", "bolt", "back up")
  if way == "bolt" { bolt_on(edit game, machine.parts[20..21]) }
  if way == "back up" { game.back_up(20) }
  game.choose_pace(:late)
  game.back_up(20)
  bolt_on(edit game, machine.parts[20..])
  expect recorded_paces(game) == [if way == "cancel" { Pace.late } else { Pace.sunday }]
}
