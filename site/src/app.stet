// Lays out the page.
import widgets/dialog
import widgets/toasts
import ./keys
import ./panels/masthead { Masthead }
import ./panels/pause_card { PauseCard }
import ./panels/stockroom { Stockroom }
import ./panels/story { Story, Subtitles }
import ./panels/verdict { Verdict }
import ./panels/welcome { Instructions, Setup }
import ./panels/workbench { Workbench }
import ./rules/game { Game }
import ./rules/run { Run }
import ./scene/camera { shot_of, wide_shot }
import ./scene/stage { Stage }
import ./session
import ./sharing { BrowserCopier, Copier }

with Copier = BrowserCopier {}

// No more than one device comes off a machine, unless its builder has agreed to that very step.
claim before Game.back_up(game, size) {
  size >= game.run.machine.parts.size - 1
    or (session.agrees_to_back_up(size) returned true and dialog.confirm returned true)
}

claim never uses Run.rewind except [Game.back_up]

live ghost = if session.screen == :building { session.game.lit() } else { none }

live is_filming = session.is_replaying and not session.is_motion_reduced
live shot = if @is_filming { shot_of(session.replay) } else { wide_shot }

view Page() {
  <main
    class="page light screen-{session.screen.style}"
    on.keydown={keys.press(event)}
    on.keyup={keys.note_tab(event)}
  >
    <Masthead/>
    <div class="theater">
      <Stage
        run={session.shown}
        shot={@shot}
        ghost={@ghost}
        advised={session.advised}
        is_hidden={session.is_hidden}
      />
      if session.is_paused { <PauseCard/> }
    </div>
    match session.screen {
      :title => <Setup/>
      :building => <Workbench/>
      :replay | :guest_replay => <Subtitles/>
      :result => if session.shown.outcome() is some(outcome) { <Verdict outcome={outcome}/> }
    }
    match session.screen {
      :title => <Instructions/>
      :building => <Stockroom/>
      :replay | :guest_replay | :result => <Story/>
    }
    <dialog.ConfirmDialog/>
    <toasts.ToastList/>
  </main>
}
