// The panel that says how a game ended.
import ../captions { help_taken }
import ../rules/run { Outcome }
import ../sharing
import ../state/moves
import ../state/screens

table headline(outcome: Outcome) -> Str {
  :breakfast => "Breakfast is served!"
  :too_soon  => "Cracked too soon"
  :too_late  => "Forty steps, and no egg"
  :dead_end  => "A dead end"
  :stalled   => "The machine stalled"
}

fn explanation(outcome: Outcome) -> Text {
  steps = screens.shown.steps()
  sent = screens.machine.last().device.makes.name
  match outcome {
    :breakfast => "The egg cracked on exactly the fortieth step, {help_taken(moves.game.helps)}."
    :too_soon => "The egg cracked on step {steps}, and will be cold by the time anyone's up."
    :too_late => "The fortieth step had to be the mallet."
    :dead_end => "After step {steps}, nothing in stock that takes a {sent} would fit."
    :stalled => "Step {steps} ran out with nothing bolted on to take its {sent}."
  }
}

pub view Verdict(outcome: Outcome) {
  <section class="dock verdict" class.won={outcome == :breakfast} aria-label="Result">
    // The focus goes here and not to a button, so that a late press of Space does no harm.
    <div tabindex="-1" autofocus>
      <h2>{headline(outcome)}</h2>
      <p class="explanation">{explanation(outcome)}</p>
    </div>
    <div class="choices">
      if outcome != :breakfast {
        <button class="primary" on.click={moves.recover()}>"Back up and carry on"</button>
      } else {
        <button class="primary" on.click={sharing.copy_link(screens.machine)}>
          "Copy a link to it"
        </button>
      }
      <button on.click={screens.watch_replay()}>"Watch the replay"</button>
      <button on.click={screens.start()}>"Start over"</button>
      <button on.click={screens.go_to_title()}>"Change room or pace"</button>
      if screens.machine.room is :hotel(number) {
        <button class="invite" on.click={sharing.invite(number)}>"Invite a friend"</button>
      }
    </div>
  </section>
}
