// The last device. A string holds the mallet up, and each action has its own way to let it go.
import ../rules/devices { Action }
import ./egg { EggStand, blow }
import ./motion { bump, ease, fall, mix }
import ./props { Flame }

pub view Mallet(trigger: Action, t: F64) {
  live release = ease(t, 0.0, 0.28)
  live angle = mix(-92.0, -33.0, fall(t, 0.32, blow)) - 18.0 * ease(t, blow, 0.75)

  <path class="wood" d="M61 172V84h10V172zM61 122L24 78h9L61 110z"/>
  if @release < 1.0 { <path d="M40 68L64 58"/> } else { <path d="M40 68q12 4 8 18"/> }
  <g transform="translate(28 72)"><Trigger action={trigger} release={@release} t={t}/></g>
  <rect class="walnut" x="10" y="72" width="36" height="7" rx="2"/>
  <EggStand t={t}/>
  <g transform="translate(66 86) rotate({@angle})">
    <rect class="wood" x="-8" y="-4" width="60" height="8" rx="4"/>
    <rect class="red" x="45" y="-19" width="27" height="38" rx="5"/>
    <path class="steel" d="M45 12h27v7H45zM45-19h27v7H45z"/>
  </g>
  <circle class="brass" cx="66" cy="86" r="6"/>
}

view Trigger(action: Action, release: F64, t: F64) {
  match action {
    :roll => <path class="steel" d="M-13-18H13L8 0H-8z" transform="rotate({-50.0 * release} -8 0)"/>
    :pull => <path
      class="rod"
      d="M0-6H16M0-6a6 6 0 1 0-12 0a6 6 0 1 0 12 0"
      transform="translate({-10.0 * release} 0)"
    />
    :puff => <path class="white" d="M0 0V-32Q22-22 18-8H0" transform="rotate({60.0 * release})"/>
    :drip => <rect
      class="white"
      x="-10"
      y={-18.0 + 15.0 * release}
      width="20"
      height={18.0 - 15.0 * release}
      rx="3"
    />
    :spark => {
      <rect class="red" x="-5" y="-14" width="10" height="14"/>
      <Flame x={0.0} y={-14.0} size={0.8 * release}/>
    }
    else => <g transform="translate(0 {-14.0 * bump(t, 0.0, 0.35)})">
      <path class="steel" d="M-12 0q-10-4-6-12M-12 0C-14-20 8-18 16 0z"/>
      <circle class="pink fine" cx="4" cy="-14" r="5"/>
      <path class="dot" d="M8-5h0"/>
    </g>
  }
}
