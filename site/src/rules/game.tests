fn Game.pass(edit self, ms: Int) {
  for _ in 0..ms / 20 { @tick(20) }
}

// A game in which the parrot has been bolted on, and has just fired.
fn at_step_two(pace: Pace) -> Game {
  var game = Game(:cottage, pace)
  expect game.press()
  while game.is_handing_over() { game.tick(20) }
  game
}

test "the alarm rings until the first choice is made" {
  var game = Game(:cottage, each(Pace.all))
  game.pass(60_000)
  expect game.run.steps() == 1 and game.run.outcome() is none and game.percent_left() is none
}

test "a part that's bolted on isn't a step until the action reaches it" {
  var game = Game(:cottage, :weekday)
  expect game.press()
  expect game.run.machine.parts.size == 2 and game.run.steps() == 1
  expect not game.press()
  game.pass(700)
  expect game.run.machine.parts.size == 2 and game.run.steps() == 2
}

test "every offer is lit before the machine stalls" {
  var game = at_step_two(each(Pace.weekday, Pace.late))
  offers = game.offers()
  var seen = Set<Part>()
  while game.lit() is some(part) {
    seen.add(part)
    game.tick(20)
  }

  expect seen == Set.of(offers)
  expect game.run.outcome() == :stalled and game.run.steps() == 2
  expect not game.press()
}

test "seven offers on a weekday allow 15.4 seconds" {
  var game = at_step_two(:weekday)
  expect game.offers().size == 7 and game.percent_left() == 100
  game.pass(7700)
  expect game.percent_left() == 50
  game.pass(7680)
  expect game.run.outcome() is none
  game.pass(20)
  expect game.run.outcome() == :stalled
}

test "on a Sunday the machine waits" {
  var game = at_step_two(:sunday)
  game.pass(120_000)
  expect game.run.outcome() is none and game.press()
}

test "steering holds the reel until the next choice, and pointing holds it for as long as it lasts" {
  var game = at_step_two(:sunday)
  offers = game.offers()
  game.point_at(2)
  game.pass(4000)
  expect game.lit() == offers[2]
  game.point_at(none)
  game.pass(1500)
  expect game.lit() == offers[1]

  game.hold_at(-1)
  game.pass(4000)
  expect game.lit() == offers.last()
  expect game.press() and not game.reel.is_held
}

test "backing up after a stall starts the choice afresh, and counts as a help" {
  var game = at_step_two(:late)
  game.pass(20_000)
  game.back_up(2)
  expect game.run.outcome() is none and game.percent_left() == 100 and game.helps == 1
}

type Move = wait(u16) | press | steer(i8) | point(i8) | unbolt | choose(Pace)

test "whatever a player does, at most one part is waiting to fire" (
  room: Room,
  pace: Pace,
  moves: List<Move>,
) {
  var game = Game(room, pace)
  for move in moves {
    match move {
      :wait(ms) => game.tick(ms)
      :press => _ = game.press()
      :steer(slot) => game.hold_at(slot)
      :point(slot) => game.point_at(slot)
      :unbolt => game.back_up(max(1, game.run.machine.parts.size - 1))
      :choose(other) => game.choose_pace(other)
    }

    expect 0 <= game.run.machine.parts.size - game.run.steps() <= 1
    expect 0 <= (game.percent_left() else 0) <= 100
    count = game.offers().size
    shown = game.reel.slots(count).filter_map(slot => game.offer_in(slot))
    expect Set.of(shown) == Set.of(game.offers()) and shown.size == count
  }
}

test "steering and pointing don't put off a stall" {
  var game = at_step_two(:weekday)
  for slot in 0..10 {
    expect game.run.outcome() is none and game.percent_left() == 100 - 10 * slot
    if slot % 2 == 0 { game.hold_at(slot) } else { game.point_at(slot) }
    game.pass(1540)
  }

  expect game.run.outcome() == :stalled and game.helps == 0
}

test "seven offers allow 6.6 seconds to someone who's late for work" {
  var game = at_step_two(:late)
  game.pass(6580)
  expect game.run.outcome() is none
  game.pass(20)
  expect game.run.outcome() == :stalled
}

// The page counts a longer frame as 100 ms.
type FrameMs = u16 where 4 <= it <= 100

test "at any step and any frame rate, each offer is lit in turn and for a whole flick" (
  room: Room,
  pace: Pace,
  frame_ms: FrameMs,
  choices: List<u8>,
) {
  var game = Game(room, pace)
  for choice in choices {
    game.hold_at(choice)
    if not game.press() { break }
    while game.is_handing_over() { game.tick(frame_ms) }
  }

  var ms = 0
  for position, offer in game.offers() {
    while ms < (position + 1) * pace.flick_ms {
      expect game.lit() == offer
      game.tick(frame_ms)
      ms += frame_ms
    }
  }
}

type ThinkingMs = u16 where it <= 6500

test "however long a choice took, no press counts for 0.4 seconds after it, and one does by 0.8" (
  pace: Pace,
  thinking_ms: ThinkingMs,
  frame_ms: FrameMs,
) {
  var game = at_step_two(pace)
  game.tick(thinking_ms)
  game.hold_at(0)
  expect game.press()

  var ms = 0
  while not game.press() and ms <= 800 {
    game.tick(frame_ms)
    ms += frame_ms
  }

  expect 400 <= ms <= 800
}

test "a pace that's chosen mid-step changes nothing until the machine stalls" (
  pace: Pace,
  other: Pace,
  thinking_ms: ThinkingMs,
) {
  var unchanged = at_step_two(pace)
  unchanged.tick(thinking_ms)
  var game = copy unchanged
  game.choose_pace(other)
  for _ in 0..200 {
    expect (game.run, game.lit(), game.percent_left())
      == (unchanged.run, unchanged.lit(), unchanged.percent_left())
    game.tick(100)
    unchanged.tick(100)
  }
}

test "a new pace takes over with a press or a back-up, and not when advice is declined" {
  var game = at_step_two(:weekday)
  game.choose_pace(:late)
  game.decline_advice()
  expect game.pace == :weekday and game.chosen_pace == :late
  if each(false, true) { expect game.press() } else { game.back_up(each(1, 2)) }
  expect game.pace == :late
}

test "a press that bolts on nothing doesn't bring in a new pace" {
  var game = Game(:cottage, :late)
  expect game.press()
  game.choose_pace(:sunday)
  expect not game.press()
  game.pass(8000)
  expect game.run.outcome() == :stalled
}

test "before the first part a pace takes over at once, and the lit offer gets a whole flick" (
  pace: Pace,
  other: Pace,
  ringing_ms: u16,
) {
  if other == pace { return }
  var game = Game(:cottage, pace)
  game.pass(ringing_ms)
  (lit, middle) = (game.lit(), game.reel.middle)
  game.choose_pace(other)
  expect game.pace == other
  game.pass(other.flick_ms - 20)
  expect game.lit() == lit and game.reel.middle == middle
  game.pass(20)
  expect game.reel.middle == middle + 1
  game.pass(60_000)
  expect game.run.outcome() is none and game.helps == 0
}

test "it's the first part that ends that, and not a help or the size of the machine" {
  var advised = Game(:cottage, :sunday)
  advised.back_up(1)
  advised.choose_pace(:late)
  expect advised.pace == :late and advised.helps == 1

  var unbolted = at_step_two(:sunday)
  unbolted.back_up(1)
  unbolted.choose_pace(:late)
  expect unbolted.pace == :sunday
}
