// The bar along the top, with the step count.
import icons { Icon }
import ../rules/machine { steps_to_breakfast }
import ../session
import ../sound

pub view Masthead() {
  <header class="masthead">
    <h1>"Forty Steps to " <em>"Breakfast"</em></h1>
    <StepCount/>
    <div class="tools">
      if session.screen == :building {
        <button
          class="icon"
          aria-label={if session.is_paused { "Resume" } else { "Pause" }}
          on.click={session.toggle_pause()}
        >
          <Icon name={if session.is_paused { icons.play } else { icons.pause }}/>
        </button>
      }
      <button
        class="icon"
        aria-label="Mute"
        aria-pressed={sound.is_muted}
        on.click={sound.toggle()}
      >
        <Icon name={if sound.is_muted { icons.volume_x } else { icons.volume_2 }}/>
      </button>
    </div>
  </header>
}

// A bead for each step, which takes the color of its action when it fires.
view StepCount() {
  live steps = session.shown.steps()
  live free_squares = session.machine.free_squares().size

  <div class="tally">
    <p class="step-count">"Step " <b>"{@steps}"</b> " of {steps_to_breakfast}"</p>
    <div class="beads" aria-hidden="true">
      for i in 0..steps_to_breakfast {
        if i < @steps {
          <i class="action-{session.machine.parts[i].device.makes.name}"></i>
        } else {
          <i></i>
        }
      }
    </div>
    if session.screen == :title and session.mornings_in_a_row > 0 {
      <p class="mornings">
        "{session.mornings_in_a_row.with_noun("morning", "mornings")} in a row"
      </p>
    }
    if session.screen != :title and session.machine.room is :hotel(number) {
      <p class="room-number">"Room " <b>"{number}"</b></p>
    }
    if session.screen == :building {
      <p class="free-squares"><b>"{@free_squares}"</b> " squares free"</p>
    }
  </div>
}
