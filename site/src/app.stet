// Lays out the page, and listens to the keyboard.
import ./panels/masthead { Masthead }
import ./panels/stockroom { Stockroom }
import ./panels/verdict { Verdict }
import ./panels/workbench { Workbench }
import ./scene/stage { Stage }
import ./session

live ghost = if session.screen == :building { session.game.lit() } else { none }

view Page() {
  <main class="page light screen-{session.screen.name}" on.keydown={press_key(event)}>
    <Masthead/>
    <div class="theater">
      <Stage run={session.shown} ghost={@ghost} on.click={session.bolt()}/>
      if session.is_paused {
        <button class="primary curtain" on.click={session.toggle_pause()}>
          "Paused. Carry on"
        </button>
      }
    </div>
    match session.screen {
      :building => <Workbench/>
      :result => if session.shown.outcome() is some(outcome) { <Verdict outcome={outcome}/> }
    }
    <Stockroom/>
  </main>
}

fn press_key(event: KeyEvent) {
  if session.screen != :building or event.ctrl or event.alt or event.meta { return }
  match event.key.lower_ascii() {
    "arrowleft" => session.steer(-1)
    "arrowright" => session.steer(1)
    " " => if not event.repeat { session.bolt() }
    "p" | "escape" => if not event.repeat { session.toggle_pause() }
    else => return
  }

  event.prevent_default()
}
