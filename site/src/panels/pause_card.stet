// The card that lies over the room during a pause.
import ../session
import ./choices { Paces }

pub view PauseCard() {
  <div class="curtain">
    <h2>"Paused"</h2>
    <Paces/>
    <p role="status">
      if session.game.chosen_pace != session.game.pace {
        "{session.game.chosen_pace.label} from the next step."
      }
    </p>
    <button class="primary" autofocus on.click={session.toggle_pause()}>"Carry on"</button>
    <button on.click={session.start()}>"Start over"</button>
    <button on.click={session.go_to_title()}>"Change room"</button>
  </div>
}
