// The bar along the top, with the step count.
import icons { Icon }
import ../rules/machine { steps_to_breakfast }
import ../sound
import ../state/moves
import ../state/saves
import ../state/screens

pub view Masthead() {
  <header class="masthead">
    <h1>"Forty Steps to " <em>"Breakfast"</em></h1>
    <StepCount/>
    <div class="tools">
      if screens.current == :building {
        <button
          class="icon"
          aria-label={if moves.is_paused { "Resume" } else { "Pause" }}
          on.click={moves.toggle_pause()}
        >
          <Icon name={if moves.is_paused { icons.play } else { icons.pause }}/>
        </button>
      }
      <button
        class="icon"
        aria-label="Mute"
        aria-pressed={sound.is_muted}
        on.click={sound.toggle()}
      >
        <Icon name={if sound.is_muted { icons.volume_x } else { icons.volume_2 }}/>
      </button>
    </div>
  </header>
}

// A bead for each step, which takes the color of its action when it fires.
view StepCount() {
  live steps = screens.shown.steps()
  live free_squares = screens.machine.free_squares().size

  <div class="tally">
    <p class="step-count">"Step " <b>"{@steps}"</b> " of {steps_to_breakfast}"</p>
    <div class="beads" aria-hidden="true">
      for i in 0..steps_to_breakfast {
        if i < @steps {
          <i class="action-{screens.machine.parts[i].device.makes.name}"></i>
        } else {
          <i></i>
        }
      }
    </div>
    if screens.current == :title and saves.mornings_in_a_row > 0 {
      <p class="mornings">"{saves.mornings_in_a_row.with_noun("morning", "mornings")} in a row"</p>
    }
    if screens.current != :title and screens.machine.room is :hotel(number) {
      <p class="room-number">"Room " <b>"{number}"</b></p>
    }
    if screens.current == :building {
      <p class="free-squares"><b>"{@free_squares}"</b> " squares free"</p>
    }
  </div>
}
