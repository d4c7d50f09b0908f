// The keys that work while a machine is being built.
import widgets/shortcuts { Command }
import ./session

pub type Order = bolt | previous | next | unbolt | ask_hen | pause

pub const commands: List<Command<Order>> = [
  Command { id: :bolt, label: "Bolt it on", keys: "space" },
  Command { id: :previous, label: "Previous offer", keys: "left" },
  Command { id: :next, label: "Next offer", keys: "right" },
  Command { id: :unbolt, label: "Unbolt the last", keys: "backspace" },
  Command { id: :ask_hen, label: "Ask the hen", keys: "h" },
  Command { id: :pause, label: "Pause", keys: "p" },
]

var listener = shortcuts.Listener()

pub fn press(event: KeyEvent) {
  if session.screen != :building { return }

  // During a pause, Space is left for the button that has the focus.
  live_commands = commands.filter(command => not session.is_paused or command.id == :pause)
  order = @listener.press(event, live_commands) else return
  if event.repeat and order is not :previous | :next { return }
  match order {
    :bolt => session.bolt()
    :previous => session.steer(-1)
    :next => session.steer(1)
    :unbolt => session.unbolt()
    :ask_hen => session.ask_hen()
    :pause => session.toggle_pause()
  }
}
