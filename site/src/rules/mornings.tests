import json
import ./samples { plan_for, played }

// 9 January 2027.
const ninth = 20_827

test "only a win in the room of the alarm's day earns a morning, and only once" {
  var mornings = Mornings()
  for game in [
    played(plan_for(:hotel(8))),
    played(plan_for(:hotel(10))),
    played(plan_for(:cottage)),
    played(plan_for(:hotel(9), steps: 39)),
  ] {
    mornings.note(game, ninth)
  }

  expect mornings == Mornings()
  for _ in 0..2 { mornings.note(played(plan_for(:hotel(9))), ninth) }

  expect json.encode(mornings) == `{"days":[20827]}`
}

test "a run goes on from room 999 to room 1, in whichever order they were won" {
  var mornings = Mornings()
  mornings.note(played(plan_for(:hotel(1))), ninth - 8)
  mornings.note(played(plan_for(:hotel(999))), ninth - 9)
  expect mornings.in_a_row(ninth - 8) == 2
}

fn run_on_the_twelfth(days: [Int]) -> Int { Mornings { days: Set.of(days) }.in_a_row(12) }

test run_on_the_twelfth {
  []              => 0
  [12]            => 1
  [11]            => 1
  [9, 10]         => 0
  [9, 10, 12]     => 1
  [11, 8, 12, 10] => 3
  // A traveler's calendar can go back a day.
  [11, 12, 13]    => 2
  [13]            => 0
}
