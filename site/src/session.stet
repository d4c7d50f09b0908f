// What the page is doing, and the things that a player can do to it.
import ./rules/game { Game }

pub type Screen = building | result

pub var screen = Screen.building
pub var game = Game(:cottage, :weekday)
pub var is_paused = false

// The machine as it's drawn now.
pub live shown = @game.run
pub live machine = @shown.machine

pub live is_choosing = @screen == :building and not @is_paused

// A hidden tab gets no frames, so a long gap counts as a short one.
const longest_frame_ms = 100

task keep_time {
  run while @is_choosing

  var last_frame = await Window.next_frame()
  loop {
    now = await Window.next_frame()
    advance(u16((now.round() - last_frame.round()).to_int_clamped(0, longest_frame_ms)))
    last_frame = now
  }
}

fn advance(ms: u16) {
  @game.tick(ms)
  if @game.run.outcome() is not none { @screen = :result }
}

pub fn start() {
  @game = Game(:cottage, :weekday)
  @is_paused = false
  @screen = :building
}

pub fn toggle_pause() {
  if @screen == :building { @is_paused = not @is_paused }
}

pub fn bolt() {
  if @is_choosing { _ = @game.press() }
}

pub fn steer(slots: Int) {
  if @is_choosing { @game.hold_at(@game.reel.lit_slot() + slots) }
}

pub fn point_at(slot: Int?) {
  if @is_choosing or slot is none { @game.point_at(slot) }
}

// A finger can't hover, so the first tap on a card lights it and the second bolts it.
pub fn pick(slot: Int) {
  if slot == @game.reel.lit_slot() { bolt() } else if @is_choosing { @game.hold_at(slot) }
}
