// One part as it's drawn in the room, on its plate and with its leads.
import ../art/contraption { Contraption }
import ../art/motion { span }
import ../art/tokens { Token }
import ../rules/devices { Action }
import ../rules/grid { Area }
import ../rules/parts { Part }
import ../rules/run { ticks_per_step }
import ./layout { shift_to, unit }
import ./leads { Lead, lead_in, lead_out }

// A part's step has three phases. The action arrives, the device does its trick, and the next
// action leaves.
const trick_starts = 0.16
const trick_ends = 0.76

// `before` is the part that hands on to this one, and `progress` is in ticks.
pub view Mounted(part: Part, before: Part? = none, progress: Int = 0) {
  live time = F64(progress) / F64(ticks_per_step)
  live arrival = span(@time, 0.0, trick_starts)
  live trick = span(@time, trick_starts, trick_ends)
  live departure = span(@time, trick_ends, 1.0)
  live inward = before.map(other => lead_in(other, part))
  live outward = if part.device.cracks_egg() { none } else { some(lead_out(part)) }

  <g
    class="part"
    class.fired={progress > 0}
    class.running={0 < progress < ticks_per_step}
    data-device={part.device.name}
  >
    <Plate area={part.area()}/>
    if @inward is some(lead) {
      <Conduit action={part.device.takes} lead={lead} spent={@arrival}/>
    }
    if @outward is some(lead) {
      <Conduit action={part.device.makes} lead={lead} spent={@departure}/>
    }
    <g transform="{shift_to(part.corner)}{mirror(part)}">
      <g class="contraption"><Contraption device={part.device} t={@trick}/></g>
    </g>
    if @inward is some(lead) {
      <Carried action={part.device.takes} lead={lead} share={@arrival}/>
    }
    if @outward is some(lead) {
      <Carried action={part.device.makes} lead={lead} share={@departure}/>
    }
  </g>
}

fn mirror(part: Part) -> Text {
  if part.facing == :right { "" } else { " matrix(-1 0 0 1 {part.area().width * unit} 0)" }
}

// The board that a device is bolted to, which shows the squares that it takes up.
pub view Plate(area: Area) {
  live width = area.width * unit
  live height = area.height * unit

  <g transform="translate({area.x * unit} {area.y * unit})">
    <rect class="plate" x="3" y="3" width={@width - 6} height={@height - 6} rx="9"/>
    <path class="bolts" d="M11 11h0M{@width - 11} 11h0"/>
    <rect class="shelf" x="7" y={@height - 12} width={@width - 14} height="6" rx="2"/>
  </g>
}

// `spent` is the share of it that the action has passed through.
view Conduit(action: Action, lead: Lead, spent: F64) {
  <g class="conduit conduit-{action.name}">
    <path class="casing" d={lead.path()}/>
    <path class="core" d={lead.path()}/>
    if spent > 0.0 {
      <path class="spent" d={lead.path()} pathLength="1" stroke-dasharray="{spent} 1"/>
    }
  </g>
}

view Carried(action: Action, lead: Lead, share: F64) {
  if share <= 0.0 or share >= 1.0 { return }

  point = lead.point_at(share)

  <Token action={action} x={point.x} y={point.y}/>
}
