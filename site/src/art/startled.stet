// The devices that a sound sets off, and the alarm clock that makes the first one.
import ./motion { bump, ease, mix, shake, span }
import ./props { Pulley, Wisp }
import ./tokens { Token }

view Eye(x: Int, y: Int, is_open: Bool) {
  if is_open {
    <circle class="white fine" cx={x} cy={y} r="4.5"/>
    <circle class="ink bare" cx={x + 1} cy={y} r="2.2"/>
  } else {
    <path class="fine" d="M{x - 4} {y}q4 4 8 0"/>
  }
}

pub view AlarmClock(t: F64) {
  <g transform="rotate({9.0 * shake(t, 0.0, 1.0, 7.0)} 48 70)">
    <path class="rod" d="M34 76L27 86M62 76L69 86M48 32V21"/>
    <path class="brass" d="M20 40a13 13 0 0 1 21-15zM76 40a13 13 0 0 0-21-15zM43 18H53v5H43z"/>
    <circle class="red" cx="48" cy="57" r="26"/>
    <circle class="white" cx="48" cy="57" r="19"/>
    <path d="M46 68L48 57L61 64"/>
  </g>
  <Wisp action={:ring} x={78.0} y={36.0} t={t} from={0.1} to={0.55}/>
  <Wisp action={:ring} x={80.0} y={44.0} t={t} from={0.5} to={1.0}/>
}

pub view Parrot(t: F64) {
  <path class="rod" d="M28 72H70M58 72V86M48 87H68"/>
  <g transform="translate(0 {-7.0 * bump(t, 0.15, 1.0)})">
    <path class="blue" d="M38 58L22 86L34 83L47 66z"/>
    <path d="M47 66V72M53 64V72"/>
    <path class="yellow fine" d="M46 20L38 9L51 15L52 7L58 18z"/>
    <path class="red" d="M36 64Q34 44 41 36C36 14 66 10 66 32Q66 70 36 64z"/>
    <path class="yellow" d="M64 25Q78 27 73 41Q70 35 63 37z"/>
    <Eye x={56} y={28} is_open={t > 0.1}/>
    <path
      class="green"
      d="M48 40Q60 50 48 62L42 60L38 67L35 61L29 64Q30 42 48 40z"
      transform="rotate({85.0 * shake(t, 0.2, 1.0, 2.5).abs()} 46 43)"
    />
  </g>
  <Token action={:puff} x={mix(68.0, 86.0, span(t, 0.4, 1.0))} y={54.0} size={bump(t, 0.4, 1.0)}/>
}

pub view Onion(t: F64) {
  live sorrow = ease(t, 0.15, 0.5)

  if t > 0.5 {
    <ellipse class="blue fine" cx="58" cy="85" rx={32.0 * span(t, 0.5, 1.0)} ry="4"/>
  }
  <g transform="rotate({5.0 * shake(t, 0.3, 1.0, 4.0)} 50 86)">
    <path
      class="stem"
      d="M50 30Q48 18 {mix(41.0, 34.0, @sorrow)} {mix(12.0, 22.0, @sorrow)}M50 30Q52 16 {mix(58.0, 68.0, @sorrow)} {mix(10.0, 22.0, @sorrow)}"
    />
    <path class="pink" d="M46 28H54C56 42 78 44 78 64Q77 86 50 86T22 64C22 44 44 42 46 28z"/>
    <path class="fine" d="M45 38Q26 56 31 74M55 38Q74 56 69 74" opacity="0.4"/>
    <Eye x={41} y={58} is_open={t < 0.3}/>
    <Eye x={59} y={58} is_open={t < 0.3}/>
    <path d="M43 {mix(70.0, 75.0, @sorrow)}Q50 {mix(77.0, 64.0, @sorrow)} 57 {mix(70.0, 75.0, @sorrow)}"/>
  </g>
  if t > 0.4 {
    <path class="water" d="M37 61Q20 52 14 82M63 61Q80 52 85 82" stroke-dashoffset={-70.0 * t}/>
  }
}

pub view Cat(t: F64) {
  live waking = ease(t, 0.05, 0.35)
  live swipe = 30.0 * (ease(t, 0.55, 0.7) - 0.5 * ease(t, 0.8, 1.0))

  <rect class="purple" x="24" y="76" width="110" height="12" rx="6"/>
  <path
    class="orange"
    d="M44 70C12 76 10 52 {mix(14.0, 22.0, @waking)} {mix(58.0, 36.0, @waking)}q7-5 8 4Q{mix(22.0, 24.0, @waking)} 66 44 60z"
  />
  <path class="orange" d="M40 77C30 34 104 28 116 77z"/>
  <path d="M56 48l4 11M70 44l1 13M84 45l-2 11"/>
  <rect class="orange" x="100" y="68" width={28.0 + @swipe} height="11" rx="5.5"/>
  <g transform="translate(114 {mix(60.0, 42.0, @waking)}) rotate({mix(12.0, -4.0, @waking)})">
    <path class="orange" d="M-19-4L-18-26L-6-16H6L18-26L19-4Q22 16 0 16T-19-4z"/>
    <Eye x={-8} y={-3} is_open={t > 0.1}/>
    <Eye x={8} y={-3} is_open={t > 0.1}/>
    <path class="fine" d="M0 4v3q-3 4-6 1M0 7q3 4 6 1M-13 5l-13-2M-13 8l-12 3M13 5l13-2M13 8l12 3"/>
  </g>
  if t < 1.0 {
    <Token action={:roll} x={mix(160.0, 184.0, span(t, 0.66, 1.0))} y={80.0}/>
  }
}

pub view Hamster(t: F64) {
  live turn = 900.0 * ease(t, 0.15, 1.0)
  live stride = shake(t, 0.15, 1.0, 7.0)

  <path class="steel" d="M52 188L78 116H86L112 188H102L82 132L62 188z"/>
  <g transform="translate(82 116) rotate({@turn})">
    <path class="trellis" d="M-54 0H54M0-54V54M-38-38L38 38M38-38L-38 38"/>
    <path
      class="teal"
      fill-rule="evenodd"
      d="M-62 0a62 62 0 1 0 124 0a62 62 0 1 0-124 0M-53 0a53 53 0 1 0 106 0a53 53 0 1 0-106 0"
    />
  </g>
  <path class="rod" d="M160 72V188M148 38V24L156 20M172 38V24"/>
  <rect class="red" x="138" y="36" width="46" height="38" rx="7"/>
  <path class="yellow fine" d="M175 42l-9 14h6l-3 12l10-16h-6z"/>
  <path d="M76 108L145 49M88 124L155 61"/>
  <Pulley x={82} y={116} radius={10} angle={@turn}/>
  <Pulley x={150} y={55} radius={8} angle={2.0 * @turn}/>
  <g transform="translate(82 {151.0 - 4.0 * @stride.abs()})">
    <path class="rod" d="M-12 10l{8.0 * @stride} 7M12 10l{-8.0 * @stride} 7"/>
    <circle class="pink" cx="9" cy="-16" r="6"/>
    <path class="wood" d="M-26 2C-26-22 16-22 29-1C26 16-26 20-26 2z"/>
    <path class="white bare" d="M-10 11Q8-4 25 3Q14 13-10 11z"/>
    <Eye x={15} y={-5} is_open={t > 0.08}/>
    <circle class="pink fine" cx="29" cy="-1" r="2.5"/>
  </g>
  <Token action={:spark} x={164.0} y={20.0} size={bump(t, 0.45, 1.0) + 0.5 * @stride.abs()}/>
}
