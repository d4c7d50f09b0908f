// The devices that a tug on a string sets off.
import ./motion { bump, ease, fall, mix, shake, span }
import ./props { Flame, Pulley, Twine, Wisp }
import ./tokens { Token }

pub view Boot(t: F64) {
  live swing =
    10.0 + 20.0 * ease(t, 0.0, 0.4) - 46.0 * fall(t, 0.5, 0.72) + 10.0 * ease(t, 0.8, 1.0)

  <Twine path="M14 52L{40.0 - 0.4 * @swing} 40"/>
  <path class="steel" d="M72 88V82l-4-5H82l-4 5V88z"/>
  <g transform="rotate({@swing} 42 13)">
    <rect class="wood" x="38" y="10" width="8" height="34" rx="3"/>
    <path class="walnut" d="M31 40H52V58Q68 60 68 72H30z"/>
    <path class="coal" d="M30 72H69v5H46l-3-2v4H30zM29 37H54v6H29z"/>
    <path class="laces" d="M46 48h6M46 54h6M51 62l3-4"/>
  </g>
  <circle class="brass" cx="42" cy="13" r="4"/>
  if t < 1.0 {
    <Token
      action={:roll}
      x={mix(75.0, 86.0, span(t, 0.68, 1.0))}
      y={70.0 - 12.0 * bump(t, 0.68, 1.0)}
    />
  }
}

pub view WateringCan(t: F64) {
  live tilt = ease(t, 0.05, 0.55)

  <Twine path="M16 20L{mix(13.0, 20.0, @tilt)} {mix(50.0, 32.0, @tilt)}"/>
  <path class="wood" d="M30 88L40 56L50 88z"/>
  <g transform="rotate({36.0 * @tilt} 40 52)">
    <path class="rod" d="M25 41C8 38 8 62 24 62"/>
    <path class="green" d="M54 56L74 35l4 4L56 66z"/>
    <path class="green" d="M25 36H55L57 68H23z"/>
    <path class="brass" d="M70 31l9-5l9 11l-7 7z"/>
    <path class="fine" d="M25 43H55M24 62H56"/>
  </g>
  <circle class="brass" cx="40" cy="52" r="3"/>
  <path class="steel fine" d="M75 78H93L87 87H81z"/>
  if 0.5 < t < 1.0 {
    <path class="water" d="M84 69l-2 9M88 67v11M91 63v13" stroke-dashoffset={-60.0 * t}/>
  }
}

pub view Matchbox(t: F64) {
  live head = mix(48.0, 160.0, ease(t, 0.05, 0.85))

  <Twine path="M18 22H176q9 2 2 11L{@head + 14.0} 32"/>
  <Pulley x={176} y={27} angle={8.0 * @head}/>
  <rect class="yellow" x="34" y="58" width="112" height="30" rx="2"/>
  <rect class="walnut" x="34" y="56" width="112" height="8"/>
  <path class="red fine" d="M90 68l14 8l-14 8l-14-8zM42 72h24v8H42zM114 72h24v8H114z"/>
  <path class="steel" d="M172 88V56h8V88z"/>
  <g transform="translate({@head} 51)">
    <path class="wood fine" d="M-2-2L14-24l4 3L2 1z"/>
    <circle class={if t > 0.45 { "coal" } else { "red" }} r="5.5"/>
  </g>
  <Token action={:spark} x={@head - 12.0} y={50.0} size={0.8 * bump(t, 0.2, 0.5)}/>
  <Flame x={@head + 2.0} y={54.0} size={1.2 * ease(t, 0.42, 0.62)}/>
}

pub view Bell(t: F64) {
  live swing = shake(t, 0.1, 1.0, 2.0)
  live tug = 14.0 * bump(t, 0.0, 0.4)

  <path class="wood" d="M14 188V36h7V188zM79 188V36h7V188zM21 104H79v7H21z"/>
  <path class="fine" d="M21 111L79 186M79 111L21 186"/>
  <Twine path="M{44.0 - 8.0 * @swing} 46L44 172"/>
  <rect class="red" x="39" y={124.0 + @tug} width="10" height="30" rx="5"/>
  <path class="beam" d="M43 {134.0 + @tug}h2M43 {145.0 + @tug}h2"/>
  <g transform="rotate({28.0 * @swing} 50 42)">
    <circle class="coal" cx={50.0 + 9.0 * @swing} cy="87" r="5"/>
    <path class="brass" d="M50 44C32 44 38 72 27 84H73C62 72 68 44 50 44z"/>
    <path class="shine" d="M44 54q-2 6-2 14"/>
  </g>
  <path class="red" d="M8 40L50 10L92 40z"/>
  <Wisp action={:ring} x={74.0} y={78.0} t={t} from={0.3} to={0.7}/>
  <Wisp action={:ring} x={18.0} y={78.0} t={t} from={0.55} to={0.95}/>
}
