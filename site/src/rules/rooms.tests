test "nothing in a room is on top of anything else, or outside it" {
  room = each(homes)
  areas = room.furniture().map(item => item.area()) + [room.egg_stand(), alarm.area()]
  squares = areas.flat_map(area => area.squares())
  expect Set.of(squares).size == squares.size
  expect squares.all(square => whole_room.has(square))
  expect not squares.has(alarm.target())
}

expect Room.cottage.has_space_for(Area { x: 4, y: 0, width: 2 })
expect not Room.cottage.has_space_for(Area { x: 5, y: 0, width: 2 })
expect not Room.cottage.has_space_for(Area { x: 13, y: 3, width: 2 })

expect each(homes).out_of_order().is_empty()
