// What the page is doing, and the things that a player can do to it.
import locale
import router
import storage
import time
import widgets/dialog
import widgets/toasts
import ./rules/advice { Advice, advise }
import ./rules/calendar
import ./rules/game { Game, Pace }
import ./rules/hotel
import ./rules/machine { Machine }
import ./rules/mornings { Mornings }
import ./rules/parts { Part }
import ./rules/records { Records }
import ./rules/replay { Replay }
import ./rules/rooms { Room }
import ./sharing
import ./showpieces { showpiece }
import ./sound

pub type Screen = title | building | replay | result

pub var screen = Screen.title
pub var room = Room.cottage
pub var pace = Pace.weekday
pub var game = Game(@room, @pace)
pub var replay = Replay(showpiece(@room))
pub var is_paused = false
pub var is_motion_reduced = asks_for_less_motion()

// What's in the "Room number" field. While that isn't a room, `room` is the last one that was.
pub var room_entry = ""
pub live is_entry_wrong = @room is :hotel(_) and hotel.read_number(@room_entry.trim()) is none

// The day that the title screen goes by.
pub var today = current_day()

// The day on which this game's alarm was set off.
var alarm_day = @today

// Whether the replay is of a machine that came in a link.
pub var is_guest = false
var advice: Advice? = none

live saved = storage.slot("records", Records())
pub live records = @saved.value

live saved_mornings = storage.slot("mornings", Mornings())
pub live mornings_in_a_row = @saved_mornings.value.in_a_row(@today)

// The machine as it's drawn now.
pub live shown = if @screen is :title | :replay { @replay.run } else { @game.run }
pub live machine = @shown.machine

live has_built_something = @screen != :title and not @is_guest and @machine.parts.size > 1

pub live is_choosing = @screen == :building and not @is_paused and not ask_hen.running
pub live can_choose = @is_choosing and not @game.offers().is_empty()
pub live can_unbolt = @is_choosing and @machine.parts.size > 1 and not @machine.serves_breakfast()

// Against the clock, a pause is no time to study the machine or the offers.
pub live is_hidden = @is_paused and @game.pace != :sunday

// The parts that the hen would bolt on next.
pub live advised: List<Part> = if @screen == :building and @advice is some(advice) {
  advice.ahead_of(@machine)
} else {
  []
}

// A hidden tab gets no frames, so a long gap counts as a short one.
const longest_frame_ms = 100

// How far a part has got when its trick makes a noise.
const noise_tick = 470

task keep_time {
  run while @is_choosing or @screen == :replay or (@screen == :title and not @is_motion_reduced)

  var last_frame = await Window.next_frame()
  loop {
    now = await Window.next_frame()
    advance(u16((now.round() - last_frame.round()).to_int_clamped(0, longest_frame_ms)))
    last_frame = now
  }
}

// This keeps looking, since a timer that's set for midnight is late if the device has slept.
task watch_calendar {
  run while @screen == :title

  loop {
    @today = current_day()
    await sleep(1s)
  }
}

fn current_day() -> Int {
  now = Clock.now()
  (locale.local_date(now) else time.date(now)).day_number()
}

fn advance(ms: u16) {
  (index, was_before_noise) = (@shown.current(), @shown.progress(@shown.current()) < noise_tick)
  if @screen == :building { advance_game(ms) } else { advance_replay(ms) }
  if was_before_noise and @shown.progress(index) >= noise_tick and @screen != :title {
    sound.play(sound.noise_of(@machine.parts[index].device.makes, index + 1))
  }
}

// The title screen shows its machine over and over.
fn advance_replay(ms: u16) {
  @replay.tick(ms)
  if not @replay.is_over() { return }
  if @screen == :title { @replay = Replay(@machine) } else { end_replay() }
}

fn advance_game(ms: u16) {
  @game.tick(ms)
  outcome = @game.run.outcome() else return
  sound.play(sound.ending(outcome))
  if outcome == :breakfast { celebrate() } else { @screen = :result }
}

fn celebrate() {
  (won, day) = (@game, @alarm_day)
  @saved.change(it => it.note(won))
  @saved_mornings.change(it => it.note(won, day))
  watch_replay()
}

task open_link {
  if sharing.linked_room() is some(number) { choose_room(:hotel(number)) }
  linked = sharing.linked_machine() else return
  choose_room(linked.room)
  @is_guest = true
  roll_film(linked)
}

pub fn watch_replay() { roll_film(@game.run.machine) }

fn roll_film(machine: Machine) {
  @replay = Replay(machine)
  @is_motion_reduced = asks_for_less_motion()
  @screen = :replay
}

pub fn end_replay() {
  // A hotel room's machine doesn't stay on the title screen, as any other does.
  if @is_guest and @room is :hotel(_) { choose_room(@room) }
  @screen = if @is_guest { :title } else { :result }
  @is_guest = false
}

fn asks_for_less_motion() -> Bool { Window.matches_media("(prefers-reduced-motion: reduce)") }

pub fn choose_room(room: Room) {
  @room = room
  @replay = Replay(showpiece(room))
  if room is :hotel(number) { @room_entry = "{number}" }
}

pub fn choose_todays_room() { choose_room(:hotel(calendar.number_for(current_day()))) }

pub fn enter_room_number(entry: Str) {
  if hotel.read_number(entry.trim()) is some(number) { choose_room(:hotel(number)) }
  @room_entry = entry
}

pub fn choose_pace(pace: Pace) {
  @pace = pace
  if @is_paused { @game.choose_pace(pace) }
}

pub action go_to_title() {
  skip if running

  if not await may_clear_room() { return }
  choose_room(@room)
  @is_paused = false
  @screen = :title
}

pub action start() {
  skip if running

  if @is_entry_wrong { return Window.focus("room-number") }
  if not await may_clear_room() { return }
  sound.wake()
  @game = Game(@room, @pace)
  @alarm_day = current_day()
  @advice = none
  @is_paused = false
  @screen = :building
}

// A result's buttons appear where the workbench's were, so a late press can land on one.
fn may_clear_room() -> Bool {
  if not @has_built_something { return true }
  await dialog.confirm(
    "Take this machine apart?",
    detail: "All {@machine.parts.size} of its steps will be lost.",
    accept: "Take it apart",
    decline: "Keep it",
    is_destructive: true,
  )
}

task guard_machine {
  run while @has_built_something

  await router.ask_before_leaving("Leave, and lose this machine?")
}

pub fn toggle_pause() {
  if @screen == :building { @is_paused = not @is_paused }
}

pub fn bolt_lit_offer() {
  if @is_choosing and @game.press() { sound.play(sound.ratchet) }
}

pub fn steer(slots: Int) { hold_at(@game.reel.lit_slot() + slots) }

pub fn hold_at(slot: Int) {
  if @is_choosing { @game.hold_at(slot) }
}

// The hen's question takes the pointer off the reel, which mustn't put out the card that's lit.
pub fn point_at(slot: Int?) {
  if @is_choosing or (slot is none and not ask_hen.running) { @game.point_at(slot) }
}

pub fn unbolt() {
  if @can_unbolt { @game.back_up(@machine.parts.size - 1) }
}

pub action ask_hen() {
  skip if running

  if @screen != :building or @is_paused or @game.offers().is_empty() { return }
  if not await takes_advice() { @game.decline_advice() }
}

// Picks up a game that was lost.
pub action recover() {
  skip if running

  if not await takes_advice() { @game.back_up(@game.last_step_with_offers()) }
  @screen = :building
  toasts.show("The hen has set it going again from step {@game.run.steps()}.")
}

// Gets the hen's route and follows it, but asks first if it goes back past the last choice, which
// in a running game is the one in hand. Returns false if the player says no.
fn takes_advice() -> Bool {
  answer = advise(@game.run.machine, @advice)
  goes_back = answer.kept < @game.last_step_with_offers()
  if goes_back and not await agrees_to_back_up(answer.kept) { return false }
  follow(answer)
  true
}

fn agrees_to_back_up(step: Int) -> Bool {
  await dialog.confirm(
    "The hen sees no way to breakfast from here",
    detail: "She knows one from step {step}.",
    accept: "Back up to step {step}",
    decline: "Carry on regardless",
  )
}

fn follow(answer: Advice) {
  @game.back_up(answer.kept)
  @advice = answer
  first = answer.ahead_of(@game.run.machine).first() else return
  if @game.offers().find(first) is some(slot) { @game.hold_at(slot) }
}
