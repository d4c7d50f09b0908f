// The devices that a marble sets off.
import ./motion { bump, ease, fall, mix, span }
import ./props { Pulley, Twine, Wisp }
import ./tokens { Token }

pub view Bellows(t: F64) {
  live angle = mix(38.0, 10.0, ease(t, 0.3, 0.7)).to_radians()
  live tip_x = 68.0 - 54.0 * @angle.cos()
  live tip_y = 75.0 - 54.0 * @angle.sin()
  live gap = 82.0 - @tip_y

  <path
    class="red"
    d="M68 75L{@tip_x} {@tip_y}L26 {82.0 - @gap * 0.75}L17 {82.0 - @gap * 0.5}L24 {82.0 - @gap * 0.25}L15 82H68z"
  />
  <path class="fine" d="M66 78L26 {82.0 - @gap * 0.75}M66 78L24 {82.0 - @gap * 0.25}"/>
  <rect class="walnut" x="10" y="82" width="60" height="6" rx="3"/>
  <rect
    class="walnut"
    x="8"
    y="70"
    width="62"
    height="6"
    rx="3"
    transform="rotate({@angle.to_degrees()} 68 75)"
  />
  <path class="brass" d="M66 70L87 74v6L66 85z"/>
  if t > 0.0 {
    <Token action={:roll} x={26.0} y={mix(20.0, @tip_y - 10.0, fall(t, 0.0, 0.3))}/>
  }
  <Wisp action={:puff} x={80.0} y={64.0} t={t} from={0.45} to={1.0}/>
}

const key_paints: List<Literal> = ["red", "yellow", "green", "blue"]

pub view Xylophone(t: F64) {
  live hops = 3.0 * span(t, 0.1, 0.85)

  <path class="wood" d="M14 88V42L82 76V88z"/>
  for key, paint in key_paints key key {
    struck = 0.1 + 0.25 * F64(key)
    <rect
      class={paint}
      x={11 + key * 18}
      y={F64(36 + key * 10) + 4.0 * bump(t, struck, struck + 0.14)}
      width="19"
      height="10"
      rx="3"
    />
    <Wisp
      action={:ring}
      x={F64(32 + key * 16)}
      y={F64(32 + key * 8)}
      t={t}
      from={struck}
      to={min(1.0, struck + 0.4)}
    />
  }
  if t > 0.0 {
    height = 12.0 * bump(@hops.floor_mod(1.0), 0.0, 1.0)
    <Token action={:roll} x={21.0 + 18.0 * @hops} y={28.0 + 10.0 * @hops - height}/>
  }
}

pub view Dominoes(t: F64) {
  live spill = ease(t, 0.82, 1.0)

  if @spill > 0.0 {
    <ellipse class="blue fine" cx="180" cy="85" rx={13.0 * @spill} ry="3.5"/>
  }
  <g transform="rotate({84.0 * fall(t, 0.62, 0.86)} 146 88)">
    <path class="sky" d="M128 88V62l5-7V47h8v8l5 7V88z"/>
    <path class="blue bare" d="M130 86V66h14V86z" opacity={1.0 - @spill}/>
  </g>
  for i in 0..5 {
    x = 32 + i * 19
    start = 0.1 + 0.1 * F64(i)
    <g transform="translate({x} 88) rotate({58.0 * fall(t, start, start + 0.24)} 10 0)">
      <rect class="coal" y="-42" width="10" height="42" rx="2"/>
      <path class="pips" d="M5-35h0M5-28h0M5-12h0M2-21h6"/>
    </g>
  }
  if t > 0.0 {
    <Token action={:roll} x={mix(16.0, 28.0, span(t, 0.0, 0.14))} y={80.0}/>
  }
}

pub view Bucket(t: F64) {
  live drop = 76.0 * ease(t, 0.25, 0.95)

  <path class="rod" d="M54 8V28"/>
  <Twine path="M38 {52.0 + @drop}V28a16 16 0 0 1 32 0V164q0 8 10 8"/>
  <Pulley x={54} y={28} radius={14} angle={-4.0 * @drop}/>
  <Pulley x={78} y={163} angle={7.0 * @drop}/>
  <Token action={:pull} x={70.0} y={140.0 - @drop}/>
  <g transform="translate(0 {@drop})">
    if t > 0.0 {
      <Token
        action={:roll}
        x={mix(18.0, 36.0, span(t, 0.0, 0.25))}
        y={mix(50.0, 73.0, fall(t, 0.0, 0.25))}
      />
    }
    <path d="M19 74Q38 30 57 74"/>
    <path class="steel" d="M18 74H58L52 108H24z"/>
    <path class="fine" d="M20 83H56M23 100H53"/>
  </g>
}
