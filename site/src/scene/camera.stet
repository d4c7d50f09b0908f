// The camera, which follows a replay from end to end without a cut.
import ../art/motion { ease, mix }
import ../rules/replay { Replay, closing_ms, opening_ms }
import ../rules/run { Run, ticks_per_step }
import ./layout { Point, middle_of, room_height, room_width }

// The wall's thickness, which shows round the room.
const margin = 10.0
const full_width = F64(room_width) + 2.0 * margin
const full_height = F64(room_height) + 2.0 * margin

// The share of the room's width that's in view while the camera is close.
const close_scale = 0.42

pub data Shot { middle: Point, scale: F64 }

pub const wide_shot = Shot {
  middle: Point { x: F64(room_width) / 2.0, y: F64(room_height) / 2.0 },
  scale: 1.0,
}

pub fn Shot.view_box(self) -> Text {
  (width, height) = (full_width * @scale, full_height * @scale)
  "{@middle.x - width / 2.0} {@middle.y - height / 2.0} {width} {height}"
}

pub fn shot_of(replay: Replay) -> Shot {
  (now, end) = (F64(replay.elapsed_ms), F64(replay.length_ms()))
  closeness = ease(now, 0.0, F64(opening_ms)) - ease(now, end - 0.6 * F64(closing_ms), end)
  Shot {
    middle: wide_shot.middle.toward(kept_inside(point_of_interest(replay.run)), closeness),
    scale: mix(1.0, close_scale, closeness),
  }
}

// This glides along a spline that's drawn toward the middle of each part in turn, which rounds off
// the machine's corners.
fn point_of_interest(run: Run) -> Point {
  index = run.current()
  share = F64(run.progress(index)) / F64(ticks_per_step)
  here = middle_of_part(run, index)
  from = middle_of_part(run, index - 1).toward(here, 0.5)
  to = here.toward(middle_of_part(run, index + 1), 0.5)
  from.toward(here, share).toward(here.toward(to, share), share)
}

fn middle_of_part(run: Run, index: Int) -> Point {
  parts = run.machine.parts
  middle_of(parts[index.clamp(0, parts.size - 1)].area())
}

// Keeps a close shot from showing what's beyond the walls.
fn kept_inside(point: Point) -> Point {
  reach_x = full_width * (1.0 - close_scale) / 2.0
  reach_y = full_height * (1.0 - close_scale) / 2.0
  middle = wide_shot.middle
  Point {
    x: point.x.clamp(middle.x - reach_x, middle.x + reach_x),
    y: point.y.clamp(middle.y - reach_y, middle.y + reach_y),
  }
}
