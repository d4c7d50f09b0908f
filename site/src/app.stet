// Lays out the page.
import widgets/dialog
import widgets/toasts
import ./keys
import ./panels/masthead { Masthead }
import ./panels/stockroom { Stockroom }
import ./panels/verdict { Verdict }
import ./panels/workbench { Workbench }
import ./scene/stage { Stage }
import ./session

live ghost = if session.screen == :building { session.game.lit() } else { none }

view Page() {
  <main class="page light screen-{session.screen.name}" on.keydown={keys.press(event)}>
    <Masthead/>
    <div class="theater">
      <Stage run={session.shown} ghost={@ghost} advised={session.advised}/>
      if session.is_paused {
        <button class="primary curtain" on.click={session.toggle_pause()}>
          "Paused. Carry on"
        </button>
      }
    </div>
    match session.screen {
      :building => <Workbench/>
      :result => if session.shown.outcome() is some(outcome) { <Verdict outcome={outcome}/> }
    }
    <Stockroom/>
    <dialog.ConfirmDialog/>
    <toasts.ToastList/>
  </main>
}
