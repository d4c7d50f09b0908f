// The tracks, strings, hoses and fuses that carry an action from one part to the next. Each comes
// in two halves, which meet at the edge between the parts.
import ../art/anchors { anchors }
import ../rules/grid { Area, Direction }
import ../rules/parts { Part }
import ./layout { Point, middle_of, unit }

// A quadratic Bézier curve.
pub data Lead { start: Point, bend: Point, end: Point }

pub fn Lead.path(self) -> Text { "M{written(@start)}Q{written(@bend)} {written(@end)}" }

fn written(point: Point) -> Text { "{point.x.round()} {point.y.round()}" }

pub fn Lead.point_at(self, share: F64) -> Point {
  @start.toward(@bend, share).toward(@bend.toward(@end, share), share)
}

// From the edge where `before` left its action, to where `part` takes it.
pub fn lead_in(before: Part, part: Part) -> Lead {
  (start, end) = (handover_point(before), placed(part, anchors(part.device).0))
  Lead { start, bend: moved(start, before.exit(), straight_length(start, end)), end }
}

// From where a part makes its action, to its edge.
pub fn lead_out(part: Part) -> Lead {
  (start, end) = (placed(part, anchors(part.device).1), handover_point(part))
  Lead { start, bend: moved(end, part.exit(), -straight_length(start, end)), end }
}

// The middle of the edge that a part's action leaves by.
pub fn handover_point(part: Part) -> Point {
  outlet = part.outlet()
  moved(middle_of(Area { x: outlet.x, y: outlet.y }), part.exit(), F64(unit / 2))
}

// A lead crosses an edge squarely, so that its halves join smoothly.
fn straight_length(start: Point, end: Point) -> F64 {
  min(26.0, (end.x - start.x).hypot(end.y - start.y) * 0.45)
}

fn moved(point: Point, direction: Direction, distance: F64) -> Point {
  Point { x: point.x + F64(direction.dx) * distance, y: point.y + F64(direction.dy) * distance }
}

// Where a point of a part's drawing is in the room.
fn placed(part: Part, point: (Int, Int)) -> Point {
  x = if part.facing == :right { point.0 } else { part.area().width * unit - point.0 }
  Point { x: F64(part.corner.x * unit + x), y: F64(part.corner.y * unit + point.1) }
}
