// Which screen is showing, and the ways from one to another.
import router
import widgets/dialog
import ../rules/machine { Machine }
import ../rules/run { Outcome }
import ../sound
import ./film
import ./moves
import ./saves
import ./title

// A guest replay is of a machine that came in a link. It looks like any other.
pub table Screen | style: Literal {
  title          | "title"
  building       | "building"
  replay         | "replay"
  guest_replay   | "replay"
  result         | "result"
}

pub var current = Screen.title
pub live is_replaying = @current is :replay | :guest_replay

// The machine as it's drawn now.
pub live shown = match @current {
  :title => title.on_show.run
  :replay | :guest_replay => film.replay.run
  :building | :result => moves.game.run
}

pub live machine = @shown.machine

live has_built_something = @current is :building | :replay | :result and @machine.parts.size > 1

pub action start() {
  skip if running

  if title.is_entry_wrong { return Window.focus("room-number") }
  if not await may_clear_room() { return }
  sound.wake()
  moves.set_off_alarm()
  @current = :building
}

pub fn end_game(outcome: Outcome) {
  if outcome == :breakfast {
    saves.note_win(moves.game, moves.alarm_day)
    watch_replay()
  } else {
    @current = :result
  }
}

pub fn resume_game() { @current = :building }

pub fn watch_replay() {
  film.load(moves.game.run.machine)
  @current = :replay
}

pub fn watch_as_guest(machine: Machine) {
  title.choose_room(machine.room)
  film.load(machine)
  @current = :guest_replay
}

pub fn end_replay() {
  if @current == :guest_replay {
    title.replace_showpiece(film.replay)
    @current = :title
  } else {
    @current = :result
  }
}

pub action go_to_title() {
  skip if running

  if not await may_clear_room() { return }
  title.choose_room(title.room)
  moves.end_pause()
  @current = :title
}

// A result's buttons appear where the workbench's were, so a late press can land on one.
fn may_clear_room() -> Bool {
  if not @has_built_something { return true }
  await dialog.confirm(
    "Take this machine apart?",
    detail: "All {@machine.parts.size} of its steps will be lost.",
    accept: "Take it apart",
    decline: "Keep it",
    is_destructive: true,
  )
}

task guard_machine {
  run while @has_built_something

  await router.ask_before_leaving("Leave, and lose this machine?")
}
