// The room behind the machine.
import ../art/furniture { Piece }
import ../rules/grid { Square, columns, rows }
import ../rules/rooms { Room, Venue }
import ./layout { room_height, room_width, shift_to, unit }

// A dotted line between each pair of rows and columns, to count squares by.
fn grid_lines() -> Text {
  var path = ""
  for x in 1..columns { path.add("M{x * unit} 0V{room_height}") }
  for y in 1..rows { path.add("M0 {y * unit}H{room_width}") }

  path
}

pub view Backdrop(room: Room, steps: Int, is_awake: Bool) {
  <defs>
    <pattern id="wallpaper" width={unit} height={unit} patternUnits="userSpaceOnUse">
      <path class="motif" d={motif(room.venue())}/>
    </pattern>
  </defs>
  <rect class="brickwork" x="-600" y="-600" width={room_width + 1200} height={room_height + 1200}/>
  <rect class="wall" width={room_width} height={room_height}/>
  <rect class="bare" width={room_width} height={room_height} fill="url(#wallpaper)"/>
  <path class="grid-lines" d={grid_lines()}/>
  for i, item in room.furniture() key i {
    <g class="furniture" transform={shift_to(Square { x: item.x, y: item.y })}>
      <Piece kind={item.kind} steps={steps} is_awake={is_awake}/>
    </g>
  }
}

table motif(venue: Venue) -> Str {
  :cottage   => "M50 62V46q-10-2-9-12q9 1 9 12q0-11 9-12q1 10-9 12"
  :bookshop  => "M50 36l10 14l-10 14l-10-14z"
  :houseboat => "M32 46q6-6 12 0t12 0t12 0M32 56q6-6 12 0t12 0t12 0"
  :hotel     => "M50 62L34 48q16-18 32 0zM50 62V39M50 62L42 41M50 62L58 41"
}
