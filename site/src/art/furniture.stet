// The furniture. Each piece is drawn from its own top left corner, at 100 units to a square.
import ../rules/machine { steps_to_breakfast }
import ../rules/rooms { Furniture }
import ./motion { mix }

// The morning goes on by a minute with each step, and only breakfast wakes the sleeper.
pub view Piece(kind: Furniture, steps: Int, is_awake: Bool) {
  live daylight = F64(steps) / F64(steps_to_breakfast)

  match kind {
    :bed => <Bed is_awake={is_awake}/>
    :window => <SashWindow daylight={@daylight}/>
    :clock => <WallClock minutes={6 * 60 + 20 + steps}/>
    :painting => <Painting/>
    :bookcase => <Bookcase/>
    :porthole => <Porthole daylight={@daylight}/>
    :mast => <Mast/>
    :wardrobe => <Wardrobe/>
    :armchair => <Armchair/>
    :dresser => <Dresser/>
    :lamp => <Lamp/>
    :palm => <Palm/>
    :luggage => <Luggage/>
    :mirror => <Mirror/>
    :chandelier => <Chandelier/>
    :shelf => <Shelf/>
  }
}

view Bed(is_awake: Bool) {
  <path class="walnut" d="M8 198V42q0-16 13-16t13 16V198zM172 198V104q0-12 11-12t11 12V198z"/>
  <rect class="wood" x="34" y="152" width="138" height="22"/>
  <rect class="white" x="34" y="130" width="138" height="22" rx="6"/>
  <ellipse class="white" cx="56" cy="118" rx="24" ry="15"/>
  <g class="sleeper" class.awake={is_awake}>
    <rect class="sky" x="48" y="116" width="40" height="30" rx="10"/>
    <circle class="skin" cx="68" cy="103" r="20"/>
    <path class="red" d="M48 100Q44 74 30 76Q62 58 85 91z"/>
    <circle class="white" cx="29" cy="77" r="6"/>
    <path class="skin" d="M84 100q14 5 1 11"/>
    if is_awake {
      <path class="dot" d="M66 102h0M78 99h0"/>
      <path class="white fine" d="M63 110q9 12 17-1z"/>
    } else {
      <path class="fine" d="M62 103q4 4 8 0M74 100q3 4 7 0"/>
      <circle class="ink" cx="75" cy="114" r="1.5"/>
    }
  </g>
  <path class="teal" d="M40 158V132Q90 122 112 108T172 122V158z"/>
  <path class="stitch" d="M76 126V156M110 112V156M142 108V156M44 142H170"/>
  if is_awake {
    <path
      class="white"
      d="M108 14h70q12 0 12 12V52q0 12-12 12H122L100 78l6-14q-10 0-10-12V26q0-12 12-12z"
    />
    <text class="speech" x="143" y="48">"Egg!"</text>
  } else {
    <path class="snore" d="M100 72h11l-11 12h11M122 46h15l-15 16h15M148 14h20l-20 21h20"/>
  }
}

view SashWindow(daylight: F64) {
  <rect
    class="outside"
    x="22"
    y="18"
    width="156"
    height="156"
    style.--daylight="{100.0 * daylight}%"
  />
  <path class="stars" d="M62 44h0M84 70h0M118 38h0M138 72h0M70 112h0" opacity={1.0 - daylight}/>
  <circle class="yellow bare" cx="124" cy={mix(152.0, 58.0, daylight)} r="20"/>
  <path class="green" d="M22 174V142Q58 112 96 138Q134 116 178 136V174z"/>
  <path class="beam" d="M100 18V174M22 96H178M22 18H178V174H22z"/>
  <path class="red" d="M10 12H58Q56 84 26 112L34 172H10zM190 12H142Q144 84 174 112L166 172H190z"/>
  <path
    class="fine"
    d="M26 18Q28 70 19 106M42 18Q42 66 25 100M174 18Q172 70 181 106M158 18Q158 66 175 100"
  />
  <rect class="brass" x="4" y="7" width="192" height="8" rx="4"/>
  <rect class="wood" x="6" y="174" width="188" height="16" rx="3"/>
}

view WallClock(minutes: Int) {
  <circle class="walnut" cx="50" cy="50" r="43"/>
  <circle class="white" cx="50" cy="50" r="34"/>
  <path class="fine" d="M50 19v5M50 76v5M19 50h5M76 50h5"/>
  <path class="hour-hand" d="M50 50V32" transform="rotate({minutes / 2} 50 50)"/>
  <path class="minute-hand" d="M50 54V22" transform="rotate({minutes % 60 * 6} 50 50)"/>
}

view Painting() {
  <rect class="brass" x="10" y="10" width="180" height="80" rx="4"/>
  <rect class="navy" x="21" y="21" width="158" height="58"/>
  <path class="white" d="M62 52q-4-22 26-22q12-6 28 0q26 4 20 22q-2 20-32 17q-42 6-42-17z"/>
  <circle class="yellow" cx="98" cy="49" r="12"/>
}

view Bookcase() {
  <rect class="walnut" x="6" y="6" width="188" height="292" rx="4"/>
  for shelf in 0..4 {
    <g transform="translate(0 {18 + shelf * 69})">
      <rect class="coal" x="18" y="0" width="164" height="60"/>
      <g transform={if shelf % 2 == 0 { "translate(0)" } else { "matrix(-1 0 0 1 200 0)" }}>
        <path class="red fine" d="M22 60V12h14V60zM92 60V18h18V60z"/>
        <path class="teal fine" d="M36 60V20h18V60zM110 60V8h12V60z"/>
        <path class="brass fine" d="M54 60V{8 + shelf * 4}h12V60zM136 60l-14-42l13-4l14 42z"/>
        <path class="white fine" d="M66 60V16h10V60z"/>
        <path class="purple fine" d="M76 60V{24 - shelf * 4}h16V60zM158 60V24h18V60z"/>
      </g>
    </g>
  }
}

view Porthole(daylight: F64) {
  <circle class="brass" cx="50" cy="50" r="43"/>
  <circle class="outside" cx="50" cy="50" r="31" style.--daylight="{100.0 * daylight}%"/>
  <path class="blue" d="M20 57q7-7 15 0t15 0t15 0t15 0a31 31 0 0 1-60 0z"/>
  <path class="dot" d="M50 13h0M50 87h0M13 50h0M87 50h0"/>
}

view Mast() {
  <rect class="wood" x="24" y="40" width="52" height="458"/>
  <path class="fine" d="M40 70v70M60 300v90M44 380v50"/>
  <path class="steel" d="M20 150h60v14H20zM20 440h60v14H20z"/>
  <path class="walnut" d="M8 12H92L82 56H18zM8 498l10-24H82l10 24z"/>
  <path
    class="white"
    fill-rule="evenodd"
    d="M8 250a42 42 0 1 0 84 0a42 42 0 1 0-84 0M28 250a22 22 0 1 0 44 0a22 22 0 1 0-44 0"
  />
  <path
    class="red"
    d="M39 209h22l-5 20H44zM39 291h22l-5-20H44zM9 239v22l20-5V244zM91 239v22l-20-5V244z"
  />
}

view Wardrobe() {
  <path class="walnut" d="M20 280v18h18l6-18zM180 280v18H162l-6-18z"/>
  <rect class="walnut" x="12" y="24" width="176" height="258" rx="3"/>
  <path class="wood" d="M5 30V16H60Q100-4 140 16h55V30zM24 42H97V222H24zM103 42h73V222H103z"/>
  <rect class="wood" x="24" y="232" width="152" height="38"/>
  <path class="fine" d="M36 208V72q24-28 48 0V208zM116 208V72q24-28 48 0V208z"/>
  <path class="dot" d="M91 138h0M109 138h0M64 251h0M136 251h0"/>
}

view Armchair() {
  <path class="walnut" d="M28 176l4 22H44l6-22zM172 176l-4 22H156l-6-22z"/>
  <path class="purple" d="M36 140V54Q36 10 100 10t64 44V140z"/>
  <path class="dot" d="M72 50h0M100 42h0M128 50h0M86 78h0M114 78h0"/>
  <rect class="purple" x="30" y="146" width="140" height="32" rx="6"/>
  <rect class="pink" x="44" y="120" width="112" height="28" rx="12"/>
  <path class="purple" d="M18 178V122a20 20 0 1 1 30 0V178zM182 178V122a20 20 0 1 0-30 0V178z"/>
}

view Dresser() {
  <path class="walnut" d="M18 84l3 14H31l5-14zM182 84l-3 14H169l-5-14z"/>
  <rect class="walnut" x="12" y="14" width="176" height="72"/>
  <rect class="white" x="5" y="6" width="190" height="10" rx="3"/>
  <path class="wood fine" d="M21 24H96V47H21zM104 24h75V47H104zM21 54H179V78H21z"/>
  <path class="dot" d="M58 36h0M142 36h0M58 66h0M142 66h0"/>
}

view Lamp() {
  <path class="brass" d="M46 66h8V184H46zM22 198q4-16 28-16t28 16z"/>
  <path class="fine" d="M68 70V96"/>
  <circle class="brass fine" cx="68" cy="99" r="4"/>
  <path class="pink" d="M30 8H70L92 70H8z"/>
  <path class="fine" d="M40 8L30 70M50 8V70M60 8L70 70"/>
}

view Palm() {
  <path class="stem" d="M50 148V50M50 148Q48 110 38 92M50 148q2-40 12-62"/>
  <path class="green" d="M50 62Q28 34 50 5Q72 34 50 62zM48 66Q12 66 6 28Q40 30 48 66z"/>
  <path class="green" d="M52 66Q88 66 94 28Q60 30 52 66z"/>
  <path class="green" d="M40 96Q22 124 5 116Q10 76 40 96zM60 92Q78 120 95 112Q90 72 60 92z"/>
  <path class="blue" d="M24 156H76L68 198H32zM19 143H81v13H19z"/>
}

view Luggage() {
  <path class="rod" d="M38 22V10H62V22"/>
  <rect class="red" x="17" y="21" width="66" height="32" rx="6"/>
  <rect class="navy" x="6" y="53" width="88" height="45" rx="6"/>
  <path class="brass fine" d="M20 53h8V98H20zM72 53h8V98H72zM45 21H55v9H45z"/>
  <circle class="white fine" cx="50" cy="76" r="10"/>
}

view Mirror() {
  <path class="fine" d="M30 40L50 9L70 40"/>
  <circle class="brass fine" cx="50" cy="9" r="4"/>
  <rect class="brass" x="9" y="28" width="82" height="164" rx="41"/>
  <rect class="sky" x="19" y="38" width="62" height="144" rx="31"/>
  <path class="shine" d="M32 98L60 66M34 122L68 84"/>
}

view Chandelier() {
  <path class="rod" d="M100 8V66M24 56Q34 98 100 66Q166 98 176 56M64 56q6 22 36 10q30 12 36-10"/>
  <path class="brass" d="M80 2h40q-4 14-20 14T80 2zM100 54l11 16l-11 24l-11-24z"/>
  for x in [24, 64, 136, 176] {
    <g transform="translate({x} 56)">
      <path class="white fine" d="M-5-4V-26H5V-4z"/>
      <path class="yellow fine" d="M0-28q-10-6 0-19q10 13 0 19z"/>
      <path class="brass fine" d="M-13-5H13Q10 4 0 4T-13-5z"/>
    </g>
  }
}

// The egg's stand is on top of it, and the mugs show that its squares are taken.
view Shelf() {
  <path class="rod" d="M20 16V70M20 62Q26 28 52 18M180 16V70M180 62Q174 28 148 18"/>
  <rect class="walnut" x="12" y="14" width="176" height="14"/>
  for x in [62, 106] {
    <g transform="translate({x} 28)">
      <path class="fine" d="M16 0V14"/>
      <path class="rod" d="M6 32V24a10 10 0 0 1 20 0v8"/>
      <path class="white" d="M-2 30H28q8 0 8 8V54q0 8-8 8H-2z"/>
      <path class="teal fine" d="M6 30h8V62H6z"/>
    </g>
  }
  <rect class="wood" x="1" y="0" width="198" height="16" rx="3"/>
}
