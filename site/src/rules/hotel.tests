import codec
import sha256

fn every_layout() -> List<Layout> { List.filled_by(999, i => layout_of(i + 1)) }

fn Layout.egg_squares(self) -> List<Square> {
  Area { x: @egg_corner.x, y: @egg_corner.y, width: 2, height: 2 }.squares()
}

fn Layout.furnished_squares(self) -> List<Square> {
  @furniture.flat_map(item => item.area().squares())
}

test "each room has the usual bed, and 8 to 16 squares of other furniture" {
  for layout in every_layout() {
    expect layout.furniture.filter(item => item.kind == :bed)
      == [Furnishing { kind: :bed, x: 0, y: 6 }]
    expect 8 <= layout.furnished_squares().size - 4 <= 16
  }
}

test "nothing in a hotel room is on top of anything else, or outside it" {
  for layout in every_layout() {
    squares = layout.furnished_squares() + layout.egg_squares() + [alarm.corner, alarm.target()]
    expect Set.of(squares).size == squares.size
    expect squares.all(square => 0 <= square.x < 14 and 0 <= square.y < 8)
  }
}

test "no furniture is afloat, and what belongs on a wall is off the floor" {
  for layout in every_layout() {
    for item in layout.furniture {
      bottom = item.y + item.kind.height
      match item.kind {
        :bed | :wardrobe | :bookcase | :armchair | :dresser | :lamp | :palm | :luggage | :mast =>
          expect bottom == 8
        :window | :clock | :painting | :mirror | :porthole | :shelf => expect bottom <= 6
        :chandelier => expect item.y == 0
      }
    }
  }
}

test "the egg is at least four columns right of the alarm, on the floor or on a shelf" {
  for layout in every_layout() {
    Square { x, y } = layout.egg_corner
    expect x >= 6
    expect (y == 6) != layout.furniture.has(Furnishing { kind: :shelf, x, y: y + 2 })
  }

  expect every_layout().count(layout => layout.egg_corner.y < 6) >= 333
}

test "three of the 24 devices are out of order, and each takes a different action" {
  for layout in every_layout() {
    expect layout.out_of_order.size == 3
    expect Set.of(layout.out_of_order.map(device => device.takes)).size == 3
    expect layout.out_of_order.all(device => device != :alarm_clock and device.makes != :crack)
  }
}

test "no two rooms have both their furniture and their egg on the same squares" {
  plans = every_layout().map(
    layout => (
      layout.furnished_squares().map(square => (square.x, square.y)).sorted(),
      layout.egg_corner,
    )
  )
  expect Set.of(plans).size == 999
}

fn Layout.described(self) -> Text {
  pieces = @furniture.map(
    item => "{item.kind.name} {item.kind.width}x{item.kind.height} at {item.x},{item.y}"
  )
  broken = @out_of_order.map(device => device.name)
  "{pieces.join("; ")}; egg at {@egg_corner.x},{@egg_corner.y}; no {broken.join(", ")}"
}

// Players have records and links for these very rooms. If this fails, undo what changed them.
test "a number is the same room as it has always been" {
  expect layout_of(9).described()
    == "bed 2x2 at 0,6; shelf 2x1 at 7,5; window 2x2 at 3,2; luggage 1x1 at 10,7; mirror 1x2 at 13,0; "
      + "bookcase 2x3 at 5,5; egg at 7,3; no bellows, parrot, trumpet"
  all_rooms = every_layout().map(layout => layout.described()).join("\n")
  expect codec.hex(sha256.sha256(all_rooms))
    == "684969d504290d853272dcdd6bef1ca5cd6aa7aa2ac7b498f97fcee291a79a69"
}

test read_number {
  "1"                    => 1
  "999"                  => 999
  "009"                  => 9
  "0"                    => none
  "1000"                 => none
  "-9"                   => none
  "2.5"                  => none
  "1e2"                  => none
  ""                     => none
  "18446744073709551625" => none
}
