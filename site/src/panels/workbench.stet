// The panel for building: the device that's running, the reel of offers, and the button.
import icons { Icon }
import ../art/tokens { ActionChip }
import ../rules/outlook { Outlook, outlook }
import ../rules/parts { Part }
import ../scene/ghost { ExitArrow }
import ../scene/layout { framing }
import ../scene/mounted { Mounted }
import ../session

live offer_count = if session.is_hidden { 0 } else { session.game.offers().size }

pub view Workbench() {
  <section class="dock workbench" aria-label="Workbench">
    <NowRunning/>
    <div class="chooser">
      <TimeLeft/>
      <button
        class="steer"
        aria-label="Previous offer"
        disabled={not session.can_choose}
        on.click={session.steer(-1)}
      >
        <Icon name={icons.chevron_left}/>
      </button>
      <Reel/>
      <button
        class="steer"
        aria-label="Next offer"
        disabled={not session.can_choose}
        on.click={session.steer(1)}
      >
        <Icon name={icons.chevron_right}/>
      </button>
    </div>
    <div class="controls">
      <button
        id="bolt"
        class="primary bolt"
        aria-keyshortcuts="Space"
        aria-disabled={not session.can_choose}
        on.click={session.bolt()}
        autofocus
      >
        <Icon name={icons.wrench}/>
        "Bolt it on"
      </button>
      <button aria-disabled={not session.can_unbolt} on.click={session.unbolt()}>"Unbolt"</button>
      <button aria-disabled={not session.can_choose} on.click={session.ask_hen()}>
        "Ask the hen"
      </button>
    </div>
  </section>
}

view NowRunning() {
  live index = session.shown.current()
  live part = session.machine.parts[@index]

  <figure class="now-running">
    if not session.is_hidden {
      <svg class="drawing" viewBox={framing(@part.area())} aria-hidden="true">
        <Mounted
          part={@part}
          before={session.machine.parts.get(@index - 1)}
          progress={session.shown.progress(@index)}
        />
      </svg>
      <figcaption role="status">
        "{@part.device.label} " <ActionChip action={@part.device.makes}/>
      </figcaption>
    }
  </figure>
}

view TimeLeft() {
  live percent = session.game.percent_left()

  <div class="time-left">
    if @percent is some(percent) {
      <meter
        aria-label="Time left"
        min="0"
        max="100"
        low="30"
        optimum="100"
        value={percent}
      ></meter>
    } else if @offer_count > 0 {
      <p>"No hurry. This one runs until you choose."</p>
    }
  </div>
}

view Reel() {
  live reel = session.game.reel

  <div class="reel" role="group" aria-label="Offers" on.pointerleave={session.point_at(none)}>
    for slot in @reel.slots(@offer_count) {
      part = session.game.offer_in(slot) else continue
      <Card slot={slot} part={part} offset={slot - @reel.middle} is_lit={slot == @reel.lit_slot()}/>
    }
  </div>
}

view Card(slot: Int, part: Part, offset: Int, is_lit: Bool) {
  live device = part.device
  live left = session.machine.stock_left(@device)
  live prospect = outlook(session.machine, part)
  live is_advised = session.advised.first() == part
  live note = if @is_advised { some("Hen's pick") } else { flag(@prospect) }

  <button
    class="plain offer outlook-{@prospect.name}"
    class.advised={@is_advised}
    style.--offset="{offset}"
    tabindex="-1"
    aria-current={is_lit}
    aria-label="{description(part, @left)}{@note.map(words => ". {words}") else ""}"
    on.pointermove={if not event.touch { session.point_at(slot) }}
    on.click={session.pick(slot)}
  >
    <svg class="drawing" viewBox={framing(part.area(), arrow: part.exit())} aria-hidden="true">
      <Mounted part={part}/>
      if not @device.cracks_egg() { <ExitArrow part={part}/> }
    </svg>
    if @note is some(words) { <span class="flag">{words}</span> }
    <strong>{@device.label}</strong>
    <span class="details"><ActionChip action={@device.makes}/><small>"{@left} left"</small></span>
  </button>
}

fn description(part: Part, left: Int) -> Text {
  device = part.device
  if device.cracks_egg() { return "{device.label}, cracks the egg" }
  way = if part.is_turned and device.shape.width > 1 { "{part.facing.name} and " } else { "" }
  "{device.label}, sends a {device.makes.name} {way}{part.exit().name}, {left} left"
}

table flag(prospect: Outlook) -> Str? {
  :open     => none
  :on_time  => "On time!"
  :too_soon => "Too soon"
  :dead_end => "Dead end"
}
