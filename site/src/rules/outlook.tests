import ./rooms { Room }
import ./samples { built, cottage_winner, machine_of, narrow_letters }

fn outlooks(code: Str) -> List<Outlook> {
  machine = machine_of(code)
  machine.offers().map(part => outlook(machine, part))
}

expect outlooks("cottage-").all(prospect => prospect == :open)

test "an offer that leads to the egg early is flagged, and so is the mallet after it" {
  expect outlooks("cottage-aaaaaa").first() == :too_soon
  expect outlooks("cottage-aaaaaaa") == [:too_soon]
}

test "no part of a winning machine is flagged as bad, and the last six are flagged as on time" {
  whole = cottage_winner()
  var machine = Machine(:cottage)
  for part in whole.parts[1..] {
    step = machine.parts.size + 1
    expect outlook(machine, part) == if step >= 35 { Outlook.on_time } else { Outlook.open }
    machine = machine.with_part(part)
  }
}

test "any offer that's on time can be followed by another, all the way to breakfast" {
  var machine = cottage_winner()
  machine.cut_back(34)
  while machine.parts.size < 40 {
    machine =
      machine.with_part(each(machine.offers().filter(part => outlook(machine, part) == :on_time)))
  }

  expect machine.serves_breakfast()
}

test "an offer that nothing could follow is never left unflagged" (choices: List<u8>) {
  var machine = Machine(:houseboat)
  for part in built(:houseboat, choices[..min(choices.size, 30)]).parts[1..] {
    grown = machine.with_part(part)
    if grown.offers().is_empty() { expect outlook(machine, part) is :dead_end | :too_soon }
    machine = grown
  }
}

test "an offer that's walled off from the egg is flagged, though more could follow it" {
  // The bellows would puff into the two squares that lie under the alarm and the cat.
  expect outlooks("cottage-f").first() == :dead_end
  expect not outlooks("cottage-fa").is_empty()
}

// Tries every way to go on and rules none out early, and compares each offer's flag on the way with
// where it turned out to lead. Returns whether any way served breakfast.
fn check_flags_from(machine: Machine) -> Bool {
  step = machine.parts.size + 1
  var can_win = step == 41 and machine.last().device.makes == :crack
  for part in machine.offers() {
    grown = machine.with_part(part)
    is_mallet_next = grown.offers().any(next => next.device.makes == :crack)
    flag = outlook(machine, part)
    if check_flags_from(grown) {
      can_win = true
      expect flag == if step >= 35 { Outlook.on_time } else { Outlook.open }
    } else if (part.device.makes == :crack and step < 40) or (is_mallet_next and step < 39) {
      expect flag == :too_soon
    } else if step >= 35 or grown.offers().is_empty() {
      expect flag == :dead_end
    } else {
      expect flag is :open | :dead_end
    }
  }

  can_win
}

test "the only way to breakfast is on time, though it leaves the last device a long reach" {
  expect outlooks("cottage-{narrow_letters}") == [:dead_end, :on_time]
}

// The planner can't be asked for these, since a shortcut that's too eager would hide them from it.
const narrow_wins: List<Text> = [
  // The last devices have to reach as far as any can.
  "cottage-{narrow_letters}",
  "cottage-aaegcbaadacbfbdhccgbgaeddafcbbdaefgd",
  "bookshop-eabddaccabbbeccadbcdfdbbdffcdbcbcbbcb",
  // The last devices have to fill every square that's still within reach.
  "houseboat-cbdcadcaccbcdabbegcbbedebdbdgedbfdcba",
  "houseboat-bhdcadababbcecacdgffcfeafbbbcfdbbb",
  "houseboat-geccaaabeaaaacbgcbbecababbbbbbaa",
]

test "the flags agree with trying everything, where a win has no squares to spare" {
  set_time_limit(120s)
  var machine = machine_of(each(narrow_wins))
  while machine.parts.size > 1 {
    if machine.parts.size == 33 { expect check_flags_from(machine) }
    part = machine.last()
    machine.cut_back(machine.parts.size - 1)
    expect outlook(machine, part) is :open | :on_time
  }
}

test "the flags agree with trying everything, over the last seven steps of any machine" (
  room: Room,
  choices: [u8; 4],
) {
  set_time_limit(120s)
  (_, plan) = planner.rescue(built(room, choices)) else panic("no rescue")
  var start = plan
  start.cut_back(33)
  expect check_flags_from(start)
}
