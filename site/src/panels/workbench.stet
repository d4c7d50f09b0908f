// The panel for building: the device that's running, the reel of offers, and the button.
import icons { Icon }
import ../art/tokens { ActionChip }
import ../pointer { MousePress }
import ../rules/outlook { Outlook, outlook }
import ../rules/parts { Part }
import ../scene/ghost { ExitArrow }
import ../scene/layout { framing }
import ../scene/mounted { Mounted }
import ../state/moves
import ../state/screens

table Flag  | words: Str   | icon: icons.Drawing {
  on_time   | "On time!"   | icons.check
  too_soon  | "Too soon"   | icons.fast_forward
  dead_end  | "Dead end"   | icons.x
  hens_pick | "Hen's pick" | icons.bird
}

// An offer's card and its mark are both drawn from one of these.
data Offer { key part: Part, prospect: Outlook, is_advised: Bool }

table flag_for(prospect: Outlook, is_advised: Bool) -> Flag? {
  _         | true  => :hens_pick
  :open     | false => none
  :on_time  | false => :on_time
  :too_soon | false => :too_soon
  :dead_end | false => :dead_end
}

fn Offer.flag(self) -> Flag? { flag_for(@prospect, @is_advised) }

// This is apart from `offers` so that the outlooks aren't worked out again at every frame.
live parts: List<Part> = if moves.is_hidden { [] } else { moves.game.offers() }

live offers = @parts.map(part => Offer {
  part,
  prospect: outlook(screens.machine, part),
  is_advised: moves.advised.first() == part,
})

pub view Workbench() {
  <section class="dock workbench" aria-label="Workbench">
    <NowRunning/>
    <div class="chooser">
      <TimeLeft/>
      <button
        class="steer"
        aria-label="Previous offer"
        disabled={not moves.can_choose}
        on.click={moves.steer(-1)}
      >
        <Icon name={icons.chevron_left}/>
      </button>
      <Reel/>
      <button
        class="steer"
        aria-label="Next offer"
        disabled={not moves.can_choose}
        on.click={moves.steer(1)}
      >
        <Icon name={icons.chevron_right}/>
      </button>
      if not @offers.is_empty() { <Marks/> }
    </div>
    <div class="controls">
      <button
        id="bolt"
        class="primary bolt"
        aria-keyshortcuts="Space"
        aria-disabled={not moves.can_choose}
        on.click={moves.bolt_lit_offer()}
        autofocus
      >
        <Icon name={icons.wrench}/>
        "Bolt it on"
      </button>
      <button aria-disabled={not moves.can_unbolt} on.click={moves.unbolt()}>"Unbolt"</button>
      <button aria-disabled={not moves.can_choose} on.click={moves.ask_hen()}>"Ask the hen"</button>
    </div>
  </section>
}

view NowRunning() {
  live index = screens.shown.current()
  live part = screens.machine.parts[@index]

  <figure class="now-running">
    if not moves.is_hidden {
      <svg class="drawing" viewBox={framing(@part.area())} aria-hidden="true">
        <Mounted
          part={@part}
          before={screens.machine.parts.get(@index - 1)}
          progress={screens.shown.progress(@index)}
        />
      </svg>
      <figcaption role="status">
        "{@part.device.label} " <ActionChip action={@part.device.makes}/>
      </figcaption>
    }
  </figure>
}

view TimeLeft() {
  live percent = moves.game.percent_left()

  <div class="time-left">
    if @percent is some(percent) {
      // The percentage is rounded up, so it's under 31 from the moment that 30% is left.
      <meter
        aria-label="Time left"
        min="0"
        max="100"
        low="31"
        optimum="100"
        value={percent}
      ></meter>
    } else if not @offers.is_empty() {
      <p>"No hurry. This one runs until you choose."</p>
    }
  </div>
}

view Reel() {
  live reel = moves.game.reel

  <div class="reel" role="group" aria-label="Offers" on.pointerleave={moves.point_at(none)}>
    for slot in @reel.slots(@offers.size) {
      part = moves.game.offer_in(slot)
      offer = @offers.first_where(other => other.part == part) else continue
      <Card
        slot={slot}
        offer={offer}
        offset={slot - @reel.middle}
        is_lit={slot == @reel.lit_slot()}
      />
    }
  </div>
}

view Card(slot: Int, offer: Offer, offset: Int, is_lit: Bool) {
  live part = offer.part
  live device = @part.device
  live left = screens.machine.stock_left(@device)

  var mouse_press: MousePress? = none

  <button
    class="plain offer outlook-{offer.prospect.name}"
    class.advised={offer.is_advised}
    style.--offset="{offset}"
    tabindex="-1"
    aria-current={is_lit}
    aria-label={with_flag(description(@part, @left), offer)}
    on.pointerdown={@mouse_press = pointer.press(event, slot, @part)}
    on.pointermove={pointer.hover(event, slot)}
    on.click={pointer.click(event, slot, @part, @mouse_press.take())}
  >
    <svg class="drawing" viewBox={framing(@part.area(), arrow: @part.exit())} aria-hidden="true">
      <Mounted part={@part}/>
      if not @device.cracks_egg() { <ExitArrow part={@part}/> }
    </svg>
    if offer.flag() is some(flag) {
      <span class="flag flag-{flag.name}"><Icon name={flag.icon}/>{flag.words}</span>
    }
    <strong>{@device.label}</strong>
    <span class="details"><ActionChip action={@device.makes}/><small>"{@left} left"</small></span>
  </button>
}

// The reel may not have room for every card, so this has a mark for each.
view Marks() {
  live lit = moves.game.lit()

  <ol class="marks" aria-label="Flags">
    for offer in @offers {
      <li class="mark flag-{offer.flag()?.name else "none"}" aria-current={offer.part == @lit}>
        if offer.flag() is some(flag) { <Icon name={flag.icon}/> }
        <span class="sr-only">{with_flag(offer.part.device.label, offer)}</span>
      </li>
    }
  </ol>
}

fn with_flag(words: Str, offer: Offer) -> Text {
  flag = offer.flag() else return words
  "{words}. {flag.words}"
}

fn description(part: Part, left: Int) -> Text {
  device = part.device
  if device.cracks_egg() { return "{device.label}, cracks the egg" }
  way = if part.is_turned and device.shape.width > 1 { "{part.facing.name} and " } else { "" }
  "{device.label}, sends a {device.makes.name} {way}{part.exit().name}, {left} left"
}
