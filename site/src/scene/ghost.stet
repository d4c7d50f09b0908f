// The marks that show where a part would go.
import ../rules/grid { Direction }
import ../rules/parts { Part }
import ./layout { middle_of, shift_to, unit }
import ./leads { handover_point }
import ./mounted { Mounted }

// The offer that's lit, and the square that the part after it would have to cover.
pub view Ghost(part: Part, before: Part) {
  <g class="ghost-part">
    <Mounted part={part} before={before}/>
    if not part.device.cracks_egg() {
      <rect
        class="next-square"
        x="8"
        y="8"
        width="84"
        height="84"
        rx="9"
        transform={shift_to(part.target())}
      />
      <ExitArrow part={part}/>
    }
  </g>
}

// Marks the squares where the hen would put a part, with the step that it would be.
pub view HenTracks(part: Part, step: Int) {
  live area = part.area()
  live middle = middle_of(@area)

  <g class="hen-tracks">
    <rect
      x={@area.x * unit + 6}
      y={@area.y * unit + 6}
      width={@area.width * unit - 12}
      height={@area.height * unit - 12}
      rx="9"
    />
    <text x={@middle.x} y={@middle.y + 14.0}>"{step}"</text>
  </g>
}

pub view ExitArrow(part: Part) {
  live edge = handover_point(part)

  <path
    class="exit-arrow action-{part.device.makes.name}"
    d="M2-9H12V-19L32 0L12 19V9H2z"
    transform="translate({@edge.x} {@edge.y}) rotate({degrees(part.exit())})"
  />
}

table degrees(direction: Direction) -> Int {
  :right => 0
  :down  => 90
  :left  => 180
  :up    => 270
}
