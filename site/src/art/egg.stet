// The egg on its stand, over a frying pan.
import ./motion { ease, fall, mix, span }

// When the mallet lands, in the time of its own drawing.
pub const blow = 0.55

// `t` is the mallet's time, which stays at 0 until there is one.
pub view EggStand(t: F64) {
  live split = ease(t, blow, 0.72)
  live fried = ease(t, 0.84, 1.0)

  <rect class="mint" x="6" y="172" width="188" height="26" rx="4"/>
  <path class="dot" d="M24 185h0M42 185h0M60 185h0"/>
  <path class="orange fine" d="M100 172q6-18 12 0q6-18 12 0q6-18 12 0q6-18 12 0z"/>
  <path class="rod" d="M184 172V116H{mix(146.0, 164.0, @split)}"/>
  if blow < t < 0.86 {
    <circle class="yellow" cx="124" cy={mix(100.0, 146.0, fall(t, 0.62, 0.86))} r="11"/>
  }
  <path class="coal" d="M80 148H168l-8 15H88zM82 150H42v7H86z"/>
  if @fried > 0.0 {
    <ellipse class="white" cx="124" cy="146" rx={mix(12.0, 36.0, @fried)} ry="6"/>
    <path class="yellow" d="M112 144a12 12 0 0 1 24 0z"/>
  }
  <g class="egg" class.cracked={t > blow}>
    if t > blow {
      <path
        class="shell"
        d="M124 68C110 68 101 88 101 101s10 23 23 23l-5-11l9-9l-9-10l8-11z"
        transform="translate({-9.0 * @split} 0) rotate({28.0 * @split} 124 68)"
      />
      <path
        class="shell"
        d="M124 68C138 68 147 88 147 101s-10 23-23 23l-5-11l9-9l-9-10l8-11z"
        transform="translate({9.0 * @split} 0) rotate({-28.0 * @split} 124 68)"
      />
    } else {
      <path
        class="shell"
        d="M124 68C138 68 147 88 147 101s-10 23-23 23s-23-10-23-23S110 68 124 68z"
      />
      <path class="shine" d="M110 96q1-10 7-16"/>
      <path class="steel" d="M101 113H147q-4 13-23 13t-23-13z"/>
    }
  </g>
  if blow < t < 0.8 {
    <path
      class="flash"
      d="M88 72l-14-8M84 92H66M160 72l14-8M164 92h18M98 54l-8-12M150 54l8-12"
      opacity={1.0 - span(t, 0.65, 0.8)}
    />
  }
}
