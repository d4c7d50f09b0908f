type Small = Int where 0 <= it <= 4

fn area(x: Small, y: Small, width: Small, height: Small) -> Area {
  Area { x, y, width: width + 1, height: height + 1 }
}

test "areas overlap just when they share a square" (
  a: (Small, Small, Small, Small),
  b: (Small, Small, Small, Small),
) {
  first = area(a.0, a.1, a.2, a.3)
  second = area(b.0, b.1, b.2, b.3)
  expect first.overlaps(second) == first.squares().any(square => second.squares().has(square))
  expect first.encloses(second) == second.squares().all(square => first.squares().has(square))
}

expect whole_room.squares().size == 112
expect whole_room.has(Square { x: 13, y: 7 })
expect not whole_room.has(Square { x: 13, y: 7 }.next(:right))
expect not whole_room.has(Square { x: 0, y: 0 }.next(:up))
