// The days on which the player has won that day's hotel room, counted as in calendar.stet.
import json { Json }
import ./calendar { number_for }
import ./game { Game }

pub type Mornings { days: Set<Int> = Set() }
pub Mornings is Json

pub fn Mornings.new() -> Mornings { Mornings {} }

// `alarm_day` is when the game's alarm was set off, however much later it was won.
pub fn Mornings.note(edit self, game: Game, alarm_day: Int) {
  spec is_earned =
    game.run.outcome() == :breakfast and game.run.machine.room == :hotel(number_for(alarm_day))
  claim @days.has(alarm_day) == (is_earned or old @days.has(alarm_day))

  // No morning is ever lost, and no game earns more than one.
  claim every day: Int { day == alarm_day or @days.has(day) == old @days.has(day) }

  if game.run.outcome() != :breakfast { return }
  if game.run.machine.room == :hotel(number_for(alarm_day)) { @days.add(alarm_day) }
}

// The length of the unbroken run that ends today or yesterday, or 0 if there isn't one.
pub fn Mornings.in_a_row(self, today: Int) -> Int {
  spec end = if @days.has(today) { today } else { today - 1 }
  claim result >= 0 and not @days.has(end - result)
  claim every day in end - result + 1..=end { @days.has(day) }

  // A run isn't lost before today's room has been tried, and doesn't outlive a day that's missed.
  claim (result > 0) == (@days.has(today) or @days.has(today - 1))

  last = if @days.has(today) { today } else { today - 1 }
  var count = 0
  while @days.has(last - count) { count += 1 }

  count
}
