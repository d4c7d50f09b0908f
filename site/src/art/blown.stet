// The devices that a puff of air sets off.
import ./motion { bump, ease, mix, shake, span }
import ./props { Flame, Pulley, Twine, Wisp }
import ./tokens { Token }

pub view Trumpet(t: F64) {
  live blast = bump(t, 0.3, 1.0)

  <path class="rod" d="M44 68V80M32 87L44 79L56 87"/>
  <g transform="rotate({-9.0 * @blast} 14 52)">
    <path
      class="brass"
      fill-rule="evenodd"
      d="M32 52H56a10 10 0 0 1 0 20H32a10 10 0 0 1 0-20M32 58a4 4 0 0 0 0 8H56a4 4 0 0 0 0-8z"
    />
    <path
      class="brass"
      d="M12 46l8 3H56Q72 48 {80.0 + 4.0 * @blast} {33.0 - 5.0 * @blast}V{71.0 + 5.0 * @blast}Q72 56 56 55H20l-8 3z"
    />
    for valve in 0..3 {
      x = 33 + valve * 9
      pressed = bump(t, 0.1 + 0.2 * F64(valve), 0.45 + 0.2 * F64(valve))
      <path d="M{x} 44V{35.0 + 6.0 * pressed}m-2.5 0h5"/>
      <rect class="yellow fine" x={x - 3} y="44" width="6" height="24" rx="2"/>
    }
  </g>
  <Wisp action={:ring} x={64.0} y={34.0} t={t} from={0.35} to={0.8}/>
  <Wisp action={:ring} x={80.0} y={32.0} t={t} from={0.55} to={1.0}/>
}

pub view Embers(t: F64) {
  live blaze = ease(t, 0.25, 0.75)

  <Flame x={40.0} y={58.0} size={0.45 + 0.7 * @blaze}/>
  <Flame x={56.0} y={58.0} size={0.3 + 1.5 * @blaze}/>
  <path class="coal" d="M26 62a7 7 0 0 1 14-4a7 7 0 0 1 14-1a7 7 0 0 1 13 0a6 6 0 0 1 10 5z"/>
  <path class="flash" d="M34 58h1M48 57h1M62 57h1"/>
  <path class="rod" d="M38 76L31 87M64 76L71 87"/>
  <path class="red" d="M22 62H80Q76 79 51 79T22 62z"/>
  <path class="shine" d="M32 68q4 4 10 5"/>
  <Token action={:puff} x={mix(16.0, 40.0, span(t, 0.0, 0.4))} y={48.0} size={bump(t, 0.0, 0.4)}/>
}

pub view Sailboat(t: F64) {
  live voyage = ease(t, 0.1, 0.85)
  live swell = 4.0 * shake(t, 0.0, 1.0, 3.0)

  <g transform="translate({mix(52.0, 134.0, @voyage)} 54) rotate({@swell})">
    <path class="white" d="M2-42Q{18.0 + 14.0 * bump(t, 0.0, 0.9)}-26 22-12H2z"/>
    <path class="sky" d="M-2-36L-18-12H-2z"/>
    <path d="M0-8V-44M20-7L31-9"/>
    <path class="red" d="M-23-8H24L15 6H-16z"/>
  </g>
  <path class="blue" d="M22 62V55q8 {@swell - 5.0} 17 0t17 0t17 0t17 0t17 0t17 0t17 0t17 0V62z"/>
  <path class="brass" d="M42 78l-6 10h10l8-8zM140 78l6 10H136l-8-8z"/>
  <path class="white" d="M20 62H162Q158 82 136 82H46Q24 82 20 62z"/>
  <rect class="white" x="14" y="59" width="170" height="6" rx="3"/>
  <Token action={:puff} x={mix(16.0, 44.0, span(t, 0.0, 0.35))} y={32.0} size={bump(t, 0.0, 0.35)}/>
  if t < 1.0 {
    <Token action={:roll} x={mix(170.0, 186.0, span(t, 0.76, 1.0))} y={51.5}/>
  }
}

pub view Windmill(t: F64) {
  live turn = 540.0 * ease(t, 0.05, 1.0)

  <path class="white" d="M20 188L34 62H66L78 188z"/>
  <path class="red" d="M30 64Q50 20 70 64z"/>
  <path class="sky fine" d="M43 124V112a7 7 0 0 1 14 0v12z"/>
  <path class="teal" d="M29 188V168a8 8 0 0 1 16 0V188z"/>
  <Twine path="M62 168H84"/>
  <Pulley x={62} y={160} radius={11} angle={@turn}/>
  <g transform="translate(50 54) rotate({20.0 + @turn})">
    for sail in 0..4 {
      <g transform="rotate({sail * 90})">
        <path class="wood" d="M0 0V-40H15V-11H0"/>
        <path class="fine" d="M0-30H15M0-20H15M7.5-40V-11"/>
      </g>
    }
    <circle class="brass" r="5"/>
  </g>
  <Token action={:puff} x={mix(14.0, 34.0, span(t, 0.0, 0.3))} y={30.0} size={bump(t, 0.0, 0.3)}/>
}
