// The furniture. Each piece is drawn from its own top left corner, at 100 units to a square.
import ../rules/machine { steps_to_breakfast }
import ../rules/rooms { Furniture }
import ./motion { mix }

// The morning goes on by a minute with each step, and only breakfast wakes the sleeper.
pub view Piece(kind: Furniture, steps: Int, is_awake: Bool) {
  live daylight = F64(steps) / F64(steps_to_breakfast)

  match kind {
    :bed => <Bed is_awake={is_awake}/>
    :window => <SashWindow daylight={@daylight}/>
    :clock => <WallClock minutes={6 * 60 + 20 + steps}/>
    :painting => <Painting/>
    :bookcase => <Bookcase/>
    :porthole => <Porthole daylight={@daylight}/>
    :mast => <Mast/>
  }
}

view Bed(is_awake: Bool) {
  <path class="walnut" d="M8 198V42q0-16 13-16t13 16V198zM172 198V104q0-12 11-12t11 12V198z"/>
  <rect class="wood" x="34" y="152" width="138" height="22"/>
  <rect class="white" x="34" y="130" width="138" height="22" rx="6"/>
  <ellipse class="white" cx="56" cy="118" rx="24" ry="15"/>
  <g class="sleeper" class.awake={is_awake}>
    <rect class="sky" x="48" y="116" width="40" height="30" rx="10"/>
    <circle class="skin" cx="68" cy="103" r="20"/>
    <path class="red" d="M48 100Q44 74 30 76Q62 58 85 91z"/>
    <circle class="white" cx="29" cy="77" r="6"/>
    <path class="skin" d="M84 100q14 5 1 11"/>
    if is_awake {
      <path class="dot" d="M66 102h0M78 99h0"/>
      <path class="white fine" d="M63 110q9 12 17-1z"/>
    } else {
      <path class="fine" d="M62 103q4 4 8 0M74 100q3 4 7 0"/>
      <circle class="ink" cx="75" cy="114" r="1.5"/>
    }
  </g>
  <path class="teal" d="M40 158V132Q90 122 112 108T172 122V158z"/>
  <path class="stitch" d="M76 126V156M110 112V156M142 108V156M44 142H170"/>
  if is_awake {
    <path
      class="white"
      d="M108 14h70q12 0 12 12V52q0 12-12 12H122L100 78l6-14q-10 0-10-12V26q0-12 12-12z"
    />
    <text class="speech" x="143" y="48">"Egg!"</text>
  } else {
    <path class="snore" d="M100 72h11l-11 12h11M122 46h15l-15 16h15M148 14h20l-20 21h20"/>
  }
}

view SashWindow(daylight: F64) {
  <rect
    class="outside"
    x="22"
    y="18"
    width="156"
    height="156"
    style.--daylight="{100.0 * daylight}%"
  />
  <path class="stars" d="M62 44h0M84 70h0M118 38h0M138 72h0M70 112h0" opacity={1.0 - daylight}/>
  <circle class="yellow bare" cx="124" cy={mix(152.0, 58.0, daylight)} r="20"/>
  <path class="green" d="M22 174V142Q58 112 96 138Q134 116 178 136V174z"/>
  <path class="beam" d="M100 18V174M22 96H178M22 18H178V174H22z"/>
  <path class="red" d="M10 12H58Q56 84 26 112L34 172H10zM190 12H142Q144 84 174 112L166 172H190z"/>
  <path
    class="fine"
    d="M26 18Q28 70 19 106M42 18Q42 66 25 100M174 18Q172 70 181 106M158 18Q158 66 175 100"
  />
  <rect class="brass" x="4" y="7" width="192" height="8" rx="4"/>
  <rect class="wood" x="6" y="174" width="188" height="16" rx="3"/>
}

view WallClock(minutes: Int) {
  <circle class="walnut" cx="50" cy="50" r="43"/>
  <circle class="white" cx="50" cy="50" r="34"/>
  <path class="fine" d="M50 19v5M50 76v5M19 50h5M76 50h5"/>
  <path class="hour-hand" d="M50 50V32" transform="rotate({minutes / 2} 50 50)"/>
  <path class="minute-hand" d="M50 54V22" transform="rotate({minutes % 60 * 6} 50 50)"/>
}

view Painting() {
  <rect class="brass" x="10" y="10" width="180" height="80" rx="4"/>
  <rect class="navy" x="21" y="21" width="158" height="58"/>
  <path class="white" d="M62 52q-4-22 26-22q12-6 28 0q26 4 20 22q-2 20-32 17q-42 6-42-17z"/>
  <circle class="yellow" cx="98" cy="49" r="12"/>
}

view Bookcase() {
  <rect class="walnut" x="6" y="6" width="188" height="292" rx="4"/>
  for shelf in 0..4 {
    <g transform="translate(0 {18 + shelf * 69})">
      <rect class="coal" x="18" y="0" width="164" height="60"/>
      <g transform={if shelf % 2 == 0 { "translate(0)" } else { "matrix(-1 0 0 1 200 0)" }}>
        <path class="red fine" d="M22 60V12h14V60zM92 60V18h18V60z"/>
        <path class="teal fine" d="M36 60V20h18V60zM110 60V8h12V60z"/>
        <path class="brass fine" d="M54 60V{8 + shelf * 4}h12V60zM136 60l-14-42l13-4l14 42z"/>
        <path class="white fine" d="M66 60V16h10V60z"/>
        <path class="purple fine" d="M76 60V{24 - shelf * 4}h16V60zM158 60V24h18V60z"/>
      </g>
    </g>
  }
}

view Porthole(daylight: F64) {
  <circle class="brass" cx="50" cy="50" r="43"/>
  <circle class="outside" cx="50" cy="50" r="31" style.--daylight="{100.0 * daylight}%"/>
  <path class="blue" d="M20 57q7-7 15 0t15 0t15 0t15 0a31 31 0 0 1-60 0z"/>
  <path class="dot" d="M50 13h0M50 87h0M13 50h0M87 50h0"/>
}

view Mast() {
  <rect class="wood" x="24" y="40" width="52" height="458"/>
  <path class="fine" d="M40 70v70M60 300v90M44 380v50"/>
  <path class="steel" d="M20 150h60v14H20zM20 440h60v14H20z"/>
  <path class="walnut" d="M8 12H92L82 56H18zM8 498l10-24H82l10 24z"/>
  <path
    class="white"
    fill-rule="evenodd"
    d="M8 250a42 42 0 1 0 84 0a42 42 0 1 0-84 0M28 250a22 22 0 1 0 44 0a22 22 0 1 0-44 0"
  />
  <path
    class="red"
    d="M39 209h22l-5 20H44zM39 291h22l-5-20H44zM9 239v22l20-5V244zM91 239v22l-20-5V244z"
  />
}
