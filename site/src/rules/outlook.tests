import ./codes

fn outlooks(code: Str) -> List<Outlook> {
  machine = codes.decode(code) else panic("not a machine")
  machine.offers().map(part => outlook(machine, part))
}

const winner = "cottage-aabfddaaabacadacccdegcbadeabcaaffejacea"

expect outlooks("cottage-").all(prospect => prospect == :open)

test "an offer that leads to the egg early is flagged, and so is the mallet after it" {
  expect outlooks("cottage-aaaaaa").first() == :too_soon
  expect outlooks("cottage-aaaaaaa") == [:too_soon]
}

test "no part of a winning machine is flagged as bad, and the last six are flagged as on time" {
  whole = codes.decode(winner) else panic("not a machine")
  var machine = Machine(:cottage)
  for part in whole.parts[1..] {
    step = machine.parts.size + 1
    expect outlook(machine, part) == if step >= 35 { Outlook.on_time } else { Outlook.open }
    machine = machine.with_part(part)
  }
}

test "any offer that's on time can be followed by another, all the way to breakfast" {
  var machine = codes.decode(winner) else panic("not a machine")
  machine.cut_back(34)
  while machine.parts.size < 40 {
    machine =
      machine.with_part(each(machine.offers().filter(part => outlook(machine, part) == :on_time)))
  }

  expect machine.serves_breakfast()
}

test "an offer that nothing could follow is never left unflagged" (choices: List<u8>) {
  var machine = Machine(:houseboat)
  for choice in choices[..min(choices.size, 30)] {
    offers = machine.offers()
    if offers.is_empty() { break }
    part = offers[Int(choice) % offers.size]
    grown = machine.with_part(part)
    if grown.offers().is_empty() { expect outlook(machine, part) is :dead_end | :too_soon }
    machine = grown
  }
}
