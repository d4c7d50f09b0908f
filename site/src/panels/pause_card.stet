// The card that lies over the room during a pause.
import ../state/moves
import ../state/screens
import ./choices { Paces }

pub view PauseCard() {
  <div class="curtain">
    <h2>"Paused"</h2>
    <Paces/>
    <p role="status">
      if moves.game.chosen_pace != moves.game.pace {
        "{moves.game.chosen_pace.label} from the next step."
      }
    </p>
    <button class="primary" autofocus on.click={moves.toggle_pause()}>"Carry on"</button>
    <button on.click={screens.start()}>"Start over"</button>
    <button on.click={screens.go_to_title()}>"Change room"</button>
  </div>
}
