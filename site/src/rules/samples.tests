// Machines and games for other tests to start from.
import ./codes
import ./game { Game, Pace }
import ./machine { Machine }
import ./parts { Part }
import ./planner
import ./rooms { Room }

// These are the letters of machines' codes. The first is for a whole machine in the cottage.
pub const winning_letters = "aabfddaaabacadacccdegcbadeabcaaffejacea"

// Another, for which the hen sees no way on after the first four letters.
pub const unlikely_letters = "befcaecbaacbcaabdfddcgbbdbdfadgcacdfcda"

// Three parrots and three trumpets in a row, and then an onion that drips on the egg's stand.
pub const hasty_letters = "aaaaaaa"

// After these, the onion that sends its drip down is the cottage's only way to breakfast.
pub const narrow_letters = "egcaabgbdgdaeabcbjbbcebcbbcaaccagedc"

// The hen's machine for room 500.
pub const room_500_letters = "bacabaabcaaaccefgabacdfbceefdaceaaeacca"

pub fn machine_of(code: Str) -> Machine { codes.decode(code) else panic("not a machine") }

pub fn cottage_winner() -> Machine { machine_of("cottage-{winning_letters}") }

// The first steps of the machine that the hen would build.
pub fn plan_for(room: Room, steps: Int = 40) -> Machine {
  var plan = planner.finish(Machine(room)) else panic("no plan")
  plan.cut_back(steps)
  plan
}

// Builds by taking the offer at each position in turn, for as long as there are any.
pub fn built(room: Room, choices: [u8]) -> Machine {
  var machine = Machine(room)
  for choice in choices {
    offers = machine.offers()
    if offers.is_empty() { break }
    expect machine.bolt(offers[Int(choice) % offers.size])
  }

  machine
}

// Presses each part on as a player would, and waits for it to fire.
pub fn bolt_on(edit game: Game, parts: [Part]) {
  for part in parts {
    game.hold_at(game.offers().find(part) else panic("not on offer"))
    expect game.press()
    game.tick(1000)
  }
}

// A game that has built this machine after taking some helps, and has run to its end.
pub fn played(machine: Machine, pace: Pace = :late, helps: Int = 0) -> Game {
  var game = Game(machine.room, pace)
  for _ in 0..helps { game.back_up(1) }
  bolt_on(edit game, machine.parts[1..])
  game.tick(60_000)
  expect game.run.outcome() is not none
  game
}
