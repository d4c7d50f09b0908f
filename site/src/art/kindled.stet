// The devices that a spark sets off.
import ./motion { bump, ease, fall, mix, shake, span }
import ./props { Flame, Pulley, Twine, Wisp }
import ./tokens { Token }

pub view Kettle(t: F64) {
  live heat = ease(t, 0.0, 0.25)
  live boil = shake(t, 0.35, 1.0, 6.0)

  <path class="coal" d="M24 82H70v6H24z"/>
  for x in [34, 47, 60] { <Flame x={F64(x)} y={83.0} size={0.6 * @heat}/> }
  <path d="M27 82V72M67 82V72"/>
  <g transform="rotate({4.0 * @boil} 47 72)">
    <path class="rod" d="M31 42C28 14 64 14 62 42"/>
    <path class="teal" d="M64 62Q78 60 82 36H75Q72 48 62 49z"/>
    <path class="teal" d="M24 72Q18 40 47 38T70 72z"/>
    <path class="shine" d="M30 62q0-11 7-15"/>
    <path
      class="brass"
      d="M37 40q10-10 20 0zM47 34v-3"
      transform="translate(0 {-5.0 * @boil.abs()})"
    />
  </g>
  <Wisp action={:puff} x={77.0} y={32.0} t={t} from={0.45} to={0.8}/>
  <Wisp action={:puff} x={80.0} y={34.0} t={t} from={0.65} to={1.0}/>
}

pub view Snowman(t: F64) {
  live melt = ease(t, 0.25, 1.0)

  <rect class="red" x="14" y="56" width="12" height="28" rx="2"/>
  <path class="brass" d="M9 83H31l-3 5H12z"/>
  <path d="M20 56V50"/>
  <Flame x={20.0} y={53.0} size={ease(t, 0.0, 0.2)}/>
  if @melt > 0.0 {
    <ellipse class="blue fine" cx="62" cy="85" rx={29.0 * @melt} ry="4"/>
  }
  <ellipse
    class="white"
    cx="60"
    cy={mix(69.0, 77.0, @melt)}
    rx={mix(19.0, 22.0, @melt)}
    ry={mix(18.0, 9.0, @melt)}
  />
  <path class="dot" d="M60 {mix(65.0, 78.0, @melt)}h0M60 {mix(74.0, 82.0, @melt)}h0"/>
  <g transform="translate(60 {mix(41.0, 61.0, @melt)}) rotate({22.0 * @melt})">
    <circle class="white" r="13"/>
    <path class="coal" d="M-14-10H14v-3H8V-26H-8v13h-6z"/>
    <path class="green fine" d="M-12 9q12 6 24 0l1 5q-13 6-26 0z"/>
    <path class="dot" d="M-6-3h0M3-3h0"/>
    <path class="orange fine" d="M-2 0L-18 {mix(3.0, 9.0, @melt)}L-2 5z"/>
  </g>
}

pub view Cannon(t: F64) {
  live recoil = 12.0 * bump(t, 0.45, 0.9)
  live flight = span(t, 0.48, 1.0)

  <Token action={:roll} x={160.0} y={80.0}/>
  <Token action={:roll} x={176.0} y={80.0}/>
  <Token action={:roll} x={168.0} y={67.0}/>
  if 0.48 < t < 1.0 {
    <Token
      action={:roll}
      x={mix(120.0, 182.0, @flight)}
      y={mix(38.0, 28.0, @flight) - 14.0 * bump(t, 0.48, 1.0)}
    />
  }
  <g transform="translate({-@recoil} 0)">
    if t < 0.45 { <path d="M44 28Q40 40 52 48"/> }
    <path class="walnut" d="M22 88L66 58H86L44 88z"/>
    <g transform="rotate(-17 72 56)">
      <circle class="navy" cx="33" cy="54" r="5"/>
      <path class="navy" d="M52 39L118 44V64L52 69a15 15 0 0 1 0-30z"/>
      <path class="brass" d="M116 41h8V67h-8zM62 38h6V70H62z"/>
      <path class="shine" d="M78 46l28 2"/>
    </g>
    <Pulley x={76} y={70} radius={17} angle={-4.0 * @recoil}/>
  </g>
  if 0.0 < t < 0.45 {
    <Token action={:spark} x={mix(44.0, 50.0, t / 0.45)} y={mix(28.0, 46.0, t / 0.45)}/>
  }
  <Token action={:puff} x={134.0} y={36.0} size={2.0 * bump(t, 0.5, 0.95)}/>
  <Token action={:spark} x={128.0} y={38.0} size={2.0 * bump(t, 0.44, 0.64)}/>
}

pub view Rocket(t: F64) {
  live climb = 84.0 * fall(t, 0.3, 0.9)

  <path
    class="trellis"
    d="M18 188V20M18 40l8 14l-8 14l8 14l-8 14l8 14l-8 14l8 14l-8 14l8 14l-8 14M26 188V20H18"
  />
  <Twine path="M58 {150.0 - @climb}L72 176q8 8 10-2V22"/>
  <Pulley x={77} y={174} radius={6} angle={8.0 * @climb}/>
  <g transform="translate({46.0 + 1.5 * shake(t, 0.0, 0.6, 7.0)} {170.0 - @climb})">
    <g transform="scale(1 -1)">
      <Flame x={0.0} y={-3.0} size={ease(t, 0.0, 0.2) * (0.6 + @climb / 80.0)}/>
    </g>
    <path class="red" d="M-11-26Q-24-16-21 6L-9-4M11-26Q24-16 21 6L9-4"/>
    <path class="white" d="M-9 0Q-24-46 0-74Q24-46 9 0z"/>
    <path class="red" d="M-11-55Q-7-66 0-74Q7-66 11-55z"/>
    <circle class="sky" cy="-38" r="7"/>
  </g>
  <Token action={:puff} x={32.0} y={176.0} size={1.4 * bump(t, 0.35, 1.0)}/>
  <Token action={:puff} x={56.0} y={178.0} size={1.2 * bump(t, 0.45, 1.0)}/>
}
