// Lays out the page.
import widgets/dialog
import widgets/toasts
import ./keys
import ./panels/masthead { Masthead }
import ./panels/pause_card { PauseCard }
import ./panels/stockroom { Stockroom }
import ./panels/story { Story, Subtitles }
import ./panels/verdict { Verdict }
import ./panels/welcome { Instructions, Setup }
import ./panels/workbench { Workbench }
import ./rules/game { Game }
import ./rules/run { Run }
import ./scene/camera { shot_of, wide_shot }
import ./scene/stage { Stage }
import ./sharing { BrowserCopier, Copier }
import ./state/film
import ./state/frames
import ./state/moves
import ./state/screens

with Copier = BrowserCopier {}

// No more than one device comes off a machine, unless its builder has agreed to that very step.
claim before Game.back_up(game, size) {
  size >= game.run.machine.parts.size - 1
    or (moves.agrees_to_back_up(size) returned true and dialog.confirm returned true)
}

claim never uses Run.rewind except [Game.back_up]

task keep_time {
  run while frames.is_running

  await frames.keep_time()
}

live ghost = if screens.current == :building { moves.game.lit() } else { none }

live is_filming = screens.is_replaying and not film.is_motion_reduced
live shot = if @is_filming { shot_of(film.replay) } else { wide_shot }

view Page() {
  <main
    class="page light screen-{screens.current.style}"
    on.keydown={keys.press(event)}
    on.keyup={keys.note_tab(event)}
  >
    <Masthead/>
    <div class="theater">
      <Stage
        run={screens.shown}
        shot={@shot}
        ghost={@ghost}
        advised={moves.advised}
        is_hidden={moves.is_hidden}
      />
      if moves.is_paused { <PauseCard/> }
    </div>
    match screens.current {
      :title => <Setup/>
      :building => <Workbench/>
      :replay | :guest_replay => <Subtitles/>
      :result => if screens.shown.outcome() is some(outcome) { <Verdict outcome={outcome}/> }
    }
    match screens.current {
      :title => <Instructions/>
      :building => <Stockroom/>
      :replay | :guest_replay | :result => <Story/>
    }
    <dialog.ConfirmDialog/>
    <toasts.ToastList/>
  </main>
}
