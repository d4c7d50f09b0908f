import ./rooms { Room }
import ./samples { built, machine_of }

test "a player who wanders, and then only follows advice, gets breakfast" (
  room: Room,
  choices: [u8; 6],
) {
  var machine = built(room, choices)
  var advice = advise(machine, none)
  machine.cut_back(advice.kept)
  while not machine.serves_breakfast() {
    advice = advise(machine, advice)
    expect advice.kept == machine.parts.size
    ahead = advice.ahead_of(machine)
    expect ahead.size == min(5, 40 - machine.parts.size)
    for part in ahead { expect machine.bolt(part) }
  }
}

test "advice runs out after five steps, and lapses if it's ignored" {
  start = Machine(:cottage)
  advice = advise(start, none)
  var machine = copy start
  for i, part in advice.ahead_of(start) {
    machine = machine.with_part(part)
    expect advice.ahead_of(machine).size == 4 - i
  }

  other = start.offers().first_where(part => part != machine.parts[1]) else panic("one offer")
  expect advice.ahead_of(start.with_part(other)).is_empty()
}

test "a machine of 23 that she can finish from step 15 keeps those 15" {
  expect planner.finish(machine_of("houseboat-gcaafdedfdbcec")) is not none
  expect advise(machine_of("houseboat-gcaafdedfdbcecdaebbdad"), none).kept == 15
}

test "one wrong turn off her route costs only that turn" {
  earlier = advise(machine_of("bookshop-heaacbiadbca"), none)
  expect earlier.plan.grew_from(machine_of("bookshop-hea"))
  expect advise(machine_of("bookshop-head"), earlier).kept == 4
}

test "following the hen from the alarm wins every hotel room, on devices that work" {
  set_time_limit(5m)
  first = each(0..9) * 111 + 1
  for number in first..first + 111 {
    room = Room.hotel(number)
    var machine = Machine(room), advice: Advice? = none
    for _ in 0..8 {
      answer = advise(machine, advice)
      expect answer.kept == machine.parts.size
      for part in answer.ahead_of(machine) {
        expect not room.out_of_order().has(part.device)
        expect machine.bolt(part)
      }

      advice = answer
    }

    expect machine.serves_breakfast()
  }
}
