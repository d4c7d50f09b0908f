// Where things are in the picture.
import ../rules/grid { Area, Direction, Square, columns, rows }

// The side of a square, in the picture's units.
pub const unit = 100

pub const room_width = columns * unit
pub const room_height = rows * unit

pub data Point { x: F64, y: F64 }

pub fn Point.toward(self, other: Point, share: F64) -> Point {
  Point { x: @x + (other.x - @x) * share, y: @y + (other.y - @y) * share }
}

pub fn middle_of(area: Area) -> Point {
  Point {
    x: F64(area.x * unit + area.width * unit / 2),
    y: F64(area.y * unit + area.height * unit / 2),
  }
}

// The SVG transform that moves a drawing's origin to a square's top left corner.
pub fn shift_to(square: Square) -> Text { "translate({square.x * unit} {square.y * unit})" }

// A viewBox that frames an area closely, with room for an arrow on one side if that's asked for.
pub fn framing(area: Area, arrow: Direction? = none) -> Text {
  (dx, dy) = arrow.map(side => (side.dx * 30, side.dy * 30)) else (0, 0)
  left = area.x * unit - 4 + min(dx, 0)
  top = area.y * unit - 4 + min(dy, 0)
  "{left} {top} {area.width * unit + 8 + dx.abs()} {area.height * unit + 8 + dy.abs()}"
}
