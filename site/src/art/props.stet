// Small things that turn up in several devices.
import ../rules/devices { Action }
import ./motion { bump, span }
import ./tokens { Token }

pub view Pulley(x: Int, y: Int, radius: Int = 7, angle: F64) {
  <g transform="translate({x} {y}) rotate({angle})">
    <circle class="brass" r={radius}/>
    <path class="fine" d="M{-radius} 0H{radius}M0 {-radius}V{radius}"/>
  </g>
}

pub view Twine(path: Str) {
  <path class="twine-edge" d={path}/>
  <path class="twine" d={path}/>
}

// A flame that stands on the point (x, y), and is about 24 units high at size 1.
pub view Flame(x: F64, y: F64, size: F64) {
  if size <= 0.0 { return }
  <g transform="translate({x} {y}) scale({size})">
    <g class="flickers">
      <path class="orange fine" d="M0 0C-13 0-9-13-4-17q1 4 3 4q-1-7 3-12C4-16 16-2 0 0z"/>
      <path class="yellow bare" d="M0-2C-6-3-3-8 0-12C3-8 6-3 0-2z"/>
    </g>
  </g>
}

// A note or a puff that swells, drifts up from (x, y) and is gone, between two times.
pub view Wisp(action: Action, x: F64, y: F64, t: F64, from: F64, to: F64) {
  live age = span(t, from, to)

  <Token action={action} x={x + 6.0 * @age} y={y - 18.0 * @age} size={0.8 * bump(t, from, to)}/>
}
