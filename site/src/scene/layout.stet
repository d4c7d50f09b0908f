// Where things are in the picture.
import ../rules/grid { Area, Square, columns, rows }

// The side of a square, in the picture's units.
pub const unit = 100

pub const room_width = columns * unit
pub const room_height = rows * unit

pub data Point { x: F64, y: F64 }

pub fn Point.toward(self, other: Point, share: F64) -> Point {
  Point { x: @x + (other.x - @x) * share, y: @y + (other.y - @y) * share }
}

pub fn middle_of(area: Area) -> Point {
  Point {
    x: F64(area.x * unit + area.width * unit / 2),
    y: F64(area.y * unit + area.height * unit / 2),
  }
}

// The SVG transform that moves a drawing's origin to a square's top left corner.
pub fn shift_to(square: Square) -> Text { "translate({square.x * unit} {square.y * unit})" }
