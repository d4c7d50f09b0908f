// The frame clock, which runs whichever machine is on the screen and plays its noises.
import ../sound
import ./film
import ./moves
import ./screens
import ./title

// A hidden tab gets no frames, so a long gap counts as a short one.
const longest_frame_ms = 100

// How far a part has got when its trick makes a noise.
const noise_tick = 470

pub live is_running = match screens.current {
  :title => not film.is_motion_reduced
  :building => moves.is_choosing
  :replay | :guest_replay => true
  :result => false
}

pub fn keep_time() {
  var last_frame = await Window.next_frame()
  loop {
    now = await Window.next_frame()
    advance(u16((now.round() - last_frame.round()).to_int_clamped(0, longest_frame_ms)))
    last_frame = now
  }
}

fn advance(ms: u16) {
  index = screens.shown.current()
  was_before_noise = screens.shown.progress(index) < noise_tick
  match screens.current {
    :title => title.tick(ms)
    :replay | :guest_replay => advance_replay(ms)
    :building | :result => advance_game(ms)
  }

  if was_before_noise
      and screens.shown.progress(index) >= noise_tick
      and screens.current != :title {
    sound.play(sound.noise_of(screens.machine.parts[index].device.makes, index + 1))
  }
}

fn advance_replay(ms: u16) {
  film.tick(ms)
  if film.replay.is_over() { screens.end_replay() }
}

fn advance_game(ms: u16) {
  moves.tick(ms)
  outcome = moves.game.run.outcome() else return
  sound.play(sound.ending(outcome))
  screens.end_game(outcome)
}
