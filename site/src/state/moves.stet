// The game in hand, and every move that a player can make in it.
import widgets/dialog
import widgets/toasts
import ../rules/advice { Advice, advise }
import ../rules/game { Game, Pace }
import ../rules/parts { Part }
import ../sound
import ./screens
import ./title
import ./today

pub var game = Game(title.room, title.pace)
pub var is_paused = false

// The day on which this game's alarm was set off.
pub var alarm_day = today.day

// The last route that the player took from the hen.
var advice: Advice? = none

live machine = @game.run.machine
live is_building = screens.current == :building

pub live is_choosing = @is_building and not @is_paused and not ask_hen.running
pub live can_choose = @is_choosing and not @game.offers().is_empty()
pub live can_unbolt = @is_choosing and @machine.parts.size > 1 and not @machine.serves_breakfast()

// Against the clock, a pause is no time to study the machine or the offers.
pub live is_hidden = @is_paused and @game.pace != :sunday

// The parts that the hen would bolt on next.
pub live advised: List<Part> = if @is_building and @advice is some(advice) {
  advice.ahead_of(@machine)
} else {
  []
}

pub fn set_off_alarm() {
  @game = Game(title.room, title.pace)
  @alarm_day = today.current_day()
  @advice = none
  @is_paused = false
}

pub fn tick(ms: u16) { @game.tick(ms) }

pub fn toggle_pause() {
  if @is_building { @is_paused = not @is_paused }
}

pub fn end_pause() { @is_paused = false }

pub fn choose_pace(pace: Pace) {
  title.choose_pace(pace)
  if @is_paused { @game.choose_pace(pace) }
}

pub fn bolt_lit_offer() {
  if @is_choosing and @game.press() { sound.play(sound.ratchet) }
}

pub fn steer(slots: Int) { hold_at(@game.reel.lit_slot() + slots) }

pub fn hold_at(slot: Int) {
  if @is_choosing { @game.hold_at(slot) }
}

// The hen's question takes the pointer off the reel, which mustn't put out the card that's lit.
pub fn point_at(slot: Int?) {
  if @is_choosing or (slot is none and not ask_hen.running) { @game.point_at(slot) }
}

pub fn unbolt() {
  if @can_unbolt { @game.back_up(@machine.parts.size - 1) }
}

pub action ask_hen() {
  skip if running

  if not @is_building or @is_paused or @game.offers().is_empty() { return }
  if not await takes_advice() { @game.decline_advice() }
}

// Picks up a game that was lost.
pub action recover() {
  skip if running

  if not await takes_advice() { @game.back_up(@game.last_step_with_offers()) }
  screens.resume_game()
  toasts.show("The hen has set it going again from step {@game.run.steps()}.")
}

// Gets the hen's route and follows it, but asks first if it goes back past the last choice, which
// in a running game is the one in hand. Returns false if the player says no.
fn takes_advice() -> Bool {
  answer = advise(@machine, @advice)
  goes_back = answer.kept < @game.last_step_with_offers()
  if goes_back and not await agrees_to_back_up(answer.kept) { return false }
  follow(answer)
  true
}

fn agrees_to_back_up(step: Int) -> Bool {
  await dialog.confirm(
    "The hen sees no way to breakfast from here",
    detail: "She knows one from step {step}.",
    accept: "Back up to step {step}",
    decline: "Carry on regardless",
  )
}

fn follow(answer: Advice) {
  @game.back_up(answer.kept)
  @advice = answer
  first = answer.ahead_of(@machine).first() else return
  if @game.offers().find(first) is some(slot) { @game.hold_at(slot) }
}
