// The devices that a drip sets off.
import ./motion { bump, ease, fall, mix, shake, span }
import ./props { Pulley, Twine, Wisp }
import ./tokens { Token }

// The drip that arrives, which falls from one height to another at the start of the trick.
view Drop(x: F64, from: F64, to: F64, t: F64) {
  if 0.0 < t < 0.25 {
    <Token action={:drip} x={x} y={mix(from, to, fall(t, 0.0, 0.25))} size={0.8}/>
  }
}

pub view Umbrella(t: F64) {
  live opening = ease(t, 0.3, 0.48) + 0.15 * shake(t, 0.44, 0.9, 2.0)
  live reach = mix(11.0, 38.0, @opening)
  live hem = mix(66.0, 50.0, @opening)

  <path class="rod" d="M48 19V78a6 6 0 0 1-12 0"/>
  <g transform="translate(48 0)">
    <path
      class="purple"
      d="M{-@reach} {@hem}Q{-@reach * @opening} 25 0 24Q{@reach * @opening} 25 {@reach} {@hem}q{-@reach / 3.0}-7 {-@reach * 0.62} 0H{-@reach * 0.38}q{-@reach * 0.3}-7 {-@reach * 0.62} 0z"
    />
    <path
      class="yellow"
      d="M{-@reach * 0.38} {@hem}Q{-@reach * 0.36} 30 0 24Q{@reach * 0.36} 30 {@reach * 0.38} {@hem}z"
    />
  </g>
  <Drop x={mix(36.0, 44.0, span(t, 0.0, 0.25))} from={13.0} to={26.0} t={t}/>
  <Token action={:puff} x={mix(60.0, 86.0, span(t, 0.4, 1.0))} y={64.0} size={bump(t, 0.4, 1.0)}/>
}

pub view Toaster(t: F64) {
  live rattle = shake(t, 0.25, 0.9, 6.0)
  live toast = 12.0 * ease(t, 0.55, 0.7) + 14.0 * bump(t, 0.55, 0.95)

  <Drop x={30.0} from={14.0} to={48.0} t={t}/>
  <g transform="rotate({4.0 * @rattle} 48 86)">
    <path
      class={if t > 0.5 { "walnut" } else { "shell" }}
      d="M36 70V46c-8-10 4-12 14-12s22 2 14 12V70z"
      transform="translate(0 {-@toast})"
    />
    <rect class="steel" x="18" y="46" width="60" height="38" rx="13"/>
    <rect class="red" x="16" y="78" width="64" height="10" rx="3"/>
    <path class="shine" d="M26 68V61q0-7 7-8"/>
    <path d="M66 55V72"/>
    <rect
      class="coal fine"
      x="60"
      y={mix(66.0, 55.0, span(t, 0.55, 0.62))}
      width="12"
      height="5"
      rx="2"
    />
  </g>
  if 0.25 < t < 0.95 {
    <path
      class="yellow fine"
      d="M76 46l6-22l3 8l8-8l-6 20l-3-7z"
      transform="rotate({16.0 * @rattle} 76 46)"
    />
    <Token action={:spark} x={16.0} y={42.0} size={@rattle.abs()}/>
  }
}

pub view Sunflower(t: F64) {
  live growth = ease(t, 0.25, 0.95)
  live top = mix(104.0, 46.0, @growth)

  <path class="trellis" d="M28 150V20M68 150V20M20 40H76M20 76H76M20 112H76"/>
  <Twine path="M48 {@top}L80 138V22"/>
  <Pulley x={78} y={138} radius={6} angle={400.0 * @growth}/>
  <path class="stem" d="M48 152Q42 {(152.0 + @top) / 2.0} 48 {@top}"/>
  <g transform="translate(46 {mix(140.0, 112.0, @growth)}) scale({mix(0.6, 1.0, @growth)})">
    <path class="green" d="M0 0Q-8-22-28-16Q-22 2 0 0M0 8Q10-14 28-8Q22 10 0 8"/>
  </g>
  <g transform="translate(48 {@top}) rotate({90.0 * @growth}) scale({mix(0.62, 1.05, @growth)})">
    for petal in 0..10 {
      <ellipse class="yellow fine" cy="-20" rx="6.5" ry="11" transform="rotate({petal * 36})"/>
    }
    <circle class="walnut" r="13"/>
    <path d="M-5-3h0M4-5h0M0 1h0M6 4h0M-4 6h0"/>
  </g>
  <Drop x={mix(24.0, 34.0, span(t, 0.0, 0.25))} from={120.0} to={152.0} t={t}/>
  <path class="orange" d="M28 160H68L62 188H34zM24 150H72v10H24z"/>
}

pub view WaterWheel(t: F64) {
  live turn = 270.0 * ease(t, 0.15, 1.0)

  <path class="walnut" d="M44 188L70 90H80L106 188H94L75 116L56 188z"/>
  <g transform="translate(75 90) rotate({@turn})">
    for paddle in 0..8 {
      <path class="wood" d="M-3 0V-46H-8V-62H8V-46H3V0z" transform="rotate({paddle * 45})"/>
    }
    <path
      class="blue"
      fill-rule="evenodd"
      d="M-50 0a50 50 0 1 0 100 0a50 50 0 1 0-100 0M-40 0a40 40 0 1 0 80 0a40 40 0 1 0-80 0"
    />
  </g>
  <Drop x={96.0} from={16.0} to={36.0} t={t}/>
  <rect class="purple" x="124" y="152" width="62" height="36" rx="4"/>
  <path class="brass fine" d="M122 150h66v7H122z"/>
  <path d="M82 81L144 164M66 98L134 177"/>
  <Pulley x={75} y={90} radius={12} angle={@turn}/>
  <Pulley x={139} y={171} radius={8} angle={2.0 * @turn}/>
  <g transform="translate(160 150) scale({(4.0 * @turn).to_radians().cos()} 1)">
    <path d="M0 0V-18M0-14l9 2l-8 7M0-30q-11-8-5-18M0-30l14-4"/>
    <path class="pink fine" d="M-14-16Q-6-24-3-24V-33H3V-24Q6-24 14-16z"/>
    <circle class="skin fine" cy="-38" r="5"/>
  </g>
  <Wisp action={:ring} x={176.0} y={108.0} t={t} from={0.3} to={0.7}/>
  <Wisp action={:ring} x={156.0} y={90.0} t={t} from={0.55} to={1.0}/>
}
