// The keys that work while a machine is being built.
import browser
import widgets/shortcuts { Command }
import ./state/moves
import ./state/screens

pub type Order = bolt | previous | next | unbolt | ask_hen | pause

// This never changes, but as a `const` it would stop app.stet's claim from being proved: the prover
// can't tell that a constant's keys meet the conditions on a `Command`.
pub live commands: List<Command<Order>> = [
  Command { id: :bolt, label: "Bolt it on", keys: "space" },
  Command { id: :previous, label: "Previous offer", keys: "left" },
  Command { id: :next, label: "Next offer", keys: "right" },
  Command { id: :unbolt, label: "Unbolt the last", keys: "backspace" },
  Command { id: :ask_hen, label: "Ask the hen", keys: "h" },
  Command { id: :pause, label: "Pause", keys: "p" },
]

var listener = shortcuts.Listener()

// Whether Tab has been used since the last click or tap.
var is_tabbing = false

// These listen on the window, since the page's own handlers don't hear what happens in a dialog.
task watch_presses {
  window.on_pointerdown(_ => @is_tabbing = false, capture: true)

  // A key that's held would press its button again and again, and then the next to get the focus.
  window.on_keydown(
    event => if event.repeat and event.key is " " | "Enter" and has_focus("button") {
      event.prevent_default()
    },
    capture: true,
  )
}

fn has_focus(selector: Str) -> Bool { not Window.find("{selector}:focus", "").is_empty() }

// When Tab comes in from the browser's own controls, the page hears only its release.
pub fn note_tab(event: KeyEvent) {
  is_tab = shortcuts.keys_of(event) is some("tab" | "shift+tab")
  if is_tab and not has_focus("dialog *") { @is_tabbing = true }
}

pub fn press(event: KeyEvent) {
  note_tab(event)
  if screens.current != :building { return }

  live_commands = @commands.filter(command => is_live(command.id))
  order = @listener.press(event, live_commands) else return
  if event.repeat and order is not :previous | :next { return }
  match order {
    :bolt => moves.bolt_lit_offer()
    :previous => steer(-1)
    :next => steer(1)
    :unbolt => moves.unbolt()
    :ask_hen => moves.ask_hen()
    :pause => moves.toggle_pause()
  }
}

// When Space isn't a command, it's left for the button that has the focus.
fn is_live(order: Order) -> Bool {
  if moves.is_paused { return order == :pause }
  order != :bolt or not (@is_tabbing and has_focus("button:not(#bolt)"))
}

fn steer(slots: Int) {
  moves.steer(slots)
  Window.focus("bolt")
}
