// What the page is doing, and the things that a player can do to it.
import router
import storage
import widgets/dialog
import widgets/toasts
import ./rules/advice { Advice, advise }
import ./rules/game { Game, Pace }
import ./rules/machine { Machine }
import ./rules/mornings { Mornings }
import ./rules/parts { Part }
import ./rules/records { Records }
import ./rules/replay { Replay }
import ./sharing
import ./sound
import ./state/title
import ./state/today

// A guest replay is of a machine that came in a link. It looks like any other.
pub table Screen | style: Literal {
  title          | "title"
  building       | "building"
  replay         | "replay"
  guest_replay   | "replay"
  result         | "result"
}

pub var screen = Screen.title
pub var game = Game(title.room, title.pace)
pub var replay = Replay(Machine(title.room))
pub var is_paused = false
pub var is_motion_reduced = asks_for_less_motion()

// The day on which this game's alarm was set off.
var alarm_day = today.day

var advice: Advice? = none

live saved = storage.slot("records", Records())
pub live records = @saved.value

live saved_mornings = storage.slot("mornings", Mornings())
pub live mornings_in_a_row = @saved_mornings.value.in_a_row(today.day)

pub live is_replaying = @screen is :replay | :guest_replay

// The machine as it's drawn now.
pub live shown = match @screen {
  :title => title.on_show.run
  :replay | :guest_replay => @replay.run
  :building | :result => @game.run
}

pub live machine = @shown.machine

live has_built_something = @screen is :building | :replay | :result and @machine.parts.size > 1

pub live is_choosing = @screen == :building and not @is_paused and not ask_hen.running
pub live can_choose = @is_choosing and not @game.offers().is_empty()
pub live can_unbolt = @is_choosing and @machine.parts.size > 1 and not @machine.serves_breakfast()

// Against the clock, a pause is no time to study the machine or the offers.
pub live is_hidden = @is_paused and @game.pace != :sunday

// The parts that the hen would bolt on next.
pub live advised: List<Part> = if @screen == :building and @advice is some(advice) {
  advice.ahead_of(@machine)
} else {
  []
}

// A hidden tab gets no frames, so a long gap counts as a short one.
const longest_frame_ms = 100

// How far a part has got when its trick makes a noise.
const noise_tick = 470

task keep_time {
  run while @is_choosing or @is_replaying or (@screen == :title and not @is_motion_reduced)

  var last_frame = await Window.next_frame()
  loop {
    now = await Window.next_frame()
    advance(u16((now.round() - last_frame.round()).to_int_clamped(0, longest_frame_ms)))
    last_frame = now
  }
}

fn advance(ms: u16) {
  (index, was_before_noise) = (@shown.current(), @shown.progress(@shown.current()) < noise_tick)
  match @screen {
    :title => title.tick(ms)
    :replay | :guest_replay => advance_replay(ms)
    :building | :result => advance_game(ms)
  }

  if was_before_noise and @shown.progress(index) >= noise_tick and @screen != :title {
    sound.play(sound.noise_of(@machine.parts[index].device.makes, index + 1))
  }
}

fn advance_replay(ms: u16) {
  @replay.tick(ms)
  if @replay.is_over() { end_replay() }
}

fn advance_game(ms: u16) {
  @game.tick(ms)
  outcome = @game.run.outcome() else return
  sound.play(sound.ending(outcome))
  if outcome == :breakfast { celebrate() } else { @screen = :result }
}

fn celebrate() {
  (won, day) = (@game, @alarm_day)
  @saved.change(it => it.note(won))
  @saved_mornings.change(it => it.note(won, day))
  watch_replay()
}

task open_link {
  if sharing.linked_room() is some(number) { title.choose_room(:hotel(number)) }
  linked = sharing.linked_machine() else return
  title.choose_room(linked.room)
  roll_film(linked)
  @screen = :guest_replay
}

pub fn watch_replay() {
  roll_film(@game.run.machine)
  @screen = :replay
}

fn roll_film(machine: Machine) {
  @replay = Replay(machine)
  @is_motion_reduced = asks_for_less_motion()
}

pub fn end_replay() {
  if @screen == :guest_replay {
    title.replace_showpiece(@replay)
    @screen = :title
  } else {
    @screen = :result
  }
}

fn asks_for_less_motion() -> Bool { Window.matches_media("(prefers-reduced-motion: reduce)") }

pub fn choose_pace(pace: Pace) {
  title.choose_pace(pace)
  if @is_paused { @game.choose_pace(pace) }
}

pub action go_to_title() {
  skip if running

  if not await may_clear_room() { return }
  title.choose_room(title.room)
  @is_paused = false
  @screen = :title
}

pub action start() {
  skip if running

  if title.is_entry_wrong { return Window.focus("room-number") }
  if not await may_clear_room() { return }
  sound.wake()
  @game = Game(title.room, title.pace)
  @alarm_day = today.current_day()
  @advice = none
  @is_paused = false
  @screen = :building
}

// A result's buttons appear where the workbench's were, so a late press can land on one.
fn may_clear_room() -> Bool {
  if not @has_built_something { return true }
  await dialog.confirm(
    "Take this machine apart?",
    detail: "All {@machine.parts.size} of its steps will be lost.",
    accept: "Take it apart",
    decline: "Keep it",
    is_destructive: true,
  )
}

task guard_machine {
  run while @has_built_something

  await router.ask_before_leaving("Leave, and lose this machine?")
}

pub fn toggle_pause() {
  if @screen == :building { @is_paused = not @is_paused }
}

pub fn bolt_lit_offer() {
  if @is_choosing and @game.press() { sound.play(sound.ratchet) }
}

pub fn steer(slots: Int) { hold_at(@game.reel.lit_slot() + slots) }

pub fn hold_at(slot: Int) {
  if @is_choosing { @game.hold_at(slot) }
}

// The hen's question takes the pointer off the reel, which mustn't put out the card that's lit.
pub fn point_at(slot: Int?) {
  if @is_choosing or (slot is none and not ask_hen.running) { @game.point_at(slot) }
}

pub fn unbolt() {
  if @can_unbolt { @game.back_up(@machine.parts.size - 1) }
}

pub action ask_hen() {
  skip if running

  if @screen != :building or @is_paused or @game.offers().is_empty() { return }
  if not await takes_advice() { @game.decline_advice() }
}

// Picks up a game that was lost.
pub action recover() {
  skip if running

  if not await takes_advice() { @game.back_up(@game.last_step_with_offers()) }
  @screen = :building
  toasts.show("The hen has set it going again from step {@game.run.steps()}.")
}

// Gets the hen's route and follows it, but asks first if it goes back past the last choice, which
// in a running game is the one in hand. Returns false if the player says no.
fn takes_advice() -> Bool {
  answer = advise(@game.run.machine, @advice)
  goes_back = answer.kept < @game.last_step_with_offers()
  if goes_back and not await agrees_to_back_up(answer.kept) { return false }
  follow(answer)
  true
}

fn agrees_to_back_up(step: Int) -> Bool {
  await dialog.confirm(
    "The hen sees no way to breakfast from here",
    detail: "She knows one from step {step}.",
    accept: "Back up to step {step}",
    decline: "Carry on regardless",
  )
}

fn follow(answer: Advice) {
  @game.back_up(answer.kept)
  @advice = answer
  first = answer.ahead_of(@game.run.machine).first() else return
  if @game.offers().find(first) is some(slot) { @game.hold_at(slot) }
}
