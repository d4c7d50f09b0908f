// The tracks, strings, hoses and fuses that carry an action from one part to the next. Each comes
// in two halves, which meet at the edge between the parts.
import ../art/anchors { anchors }
import ../rules/grid { Area, Direction }
import ../rules/parts { Part }
import ./layout { Point, middle_of, unit }

// A cubic Bézier curve.
pub data Lead { start: Point, first_handle: Point, second_handle: Point, end: Point }

pub fn Lead.path(self) -> Text {
  "M{written(@start)}C{written(@first_handle)} {written(@second_handle)} {written(@end)}"
}

fn written(point: Point) -> Text { "{point.x.round()} {point.y.round()}" }

pub fn Lead.point_at(self, share: F64) -> Point {
  middle = @first_handle.toward(@second_handle, share)
  near = @start.toward(@first_handle, share).toward(middle, share)
  far = middle.toward(@second_handle.toward(@end, share), share)
  near.toward(far, share)
}

// From the edge where `before` left its action, to where `part` takes it.
pub fn lead_in(before: Part, part: Part) -> Lead {
  start = handover_point(before)
  end = placed(part, anchors(part.device).0)
  reach = handle_length(start, end)
  Lead {
    start,
    first_handle: moved(start, before.exit(), reach),
    second_handle: end.toward(middle_of(part.area()), -reach / 100.0),
    end,
  }
}

// From where a part makes its action, to its edge.
pub fn lead_out(part: Part) -> Lead {
  start = placed(part, anchors(part.device).1)
  end = handover_point(part)
  reach = handle_length(start, end)
  Lead {
    start,
    first_handle: start.toward(middle_of(part.area()), -reach / 100.0),
    second_handle: moved(end, part.exit(), -reach),
    end,
  }
}

// The middle of the edge that a part's action leaves by.
pub fn handover_point(part: Part) -> Point {
  outlet = part.outlet()
  moved(middle_of(Area { x: outlet.x, y: outlet.y }), part.exit(), F64(unit / 2))
}

fn handle_length(start: Point, end: Point) -> F64 {
  min(26.0, (end.x - start.x).hypot(end.y - start.y) * 0.45)
}

fn moved(point: Point, direction: Direction, distance: F64) -> Point {
  Point { x: point.x + F64(direction.dx) * distance, y: point.y + F64(direction.dy) * distance }
}

// Where a point of a part's drawing is in the room.
fn placed(part: Part, point: (Int, Int)) -> Point {
  x = if part.facing == :right { point.0 } else { part.area().width * unit - point.0 }
  Point { x: F64(part.corner.x * unit + x), y: F64(part.corner.y * unit + point.1) }
}
