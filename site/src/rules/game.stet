// A game is a machine that's built while it runs, against the clock.
import ./machine { Machine }
import ./parts { Part }
import ./reel { Reel }
import ./rooms { Room }
import ./run { Run, ticks_per_step }

// A device runs for long enough to show every offer, and then for some spare flicks.
pub table Pace | label: Str      | blurb: Str          | flick_ms: Int | spare_flicks: Int {
  sunday       | "Lazy Sunday"   | "The machine waits" | 1500          | 6
  weekday      | "Weekday"       | "Keep it moving"    | 1100          | 7
  late         | "Late for work" | "Blink and miss it" | 600           | 4
}

fn slower(a: Pace, b: Pace) -> Pace {
  if a.flick_ms >= b.flick_ms { a } else { b }
}

// The chosen pace takes over, and counts toward the record unless there's nothing more to choose.
fn take_over(chosen: Pace, machine: Machine, edit pace: Pace, edit slowest_pace: Pace) {
  pace = chosen
  if not machine.serves_breakfast() { slowest_pace = slower(slowest_pace, chosen) }
}

// How long a device runs when there's nothing to choose after it.
const last_run_ms = 2400

// A device does its trick at once, and then its action crawls to the edge for these last ticks.
const crawl_ticks = 200

// The action takes at least this long to reach a part that's just been bolted on, however near it
// was. Nothing is on offer meanwhile, so a double press can't bolt on a part that nobody has seen.
const shortest_handover_ms = 400

pub type Game {
  pub readonly run: Run,
  // The pace that the machine is running at.
  pub readonly pace: Pace,
  // The pace that the player chose last, which takes over at the next step.
  pub readonly chosen_pace: Pace,
  // The slowest pace that the game has been played at, which is the one that a win counts for.
  pub readonly slowest_pace: Pace,
  pub readonly reel: Reel = Reel(),
  // The number of times that the player has unbolted something or been given advice.
  pub readonly helps: Int = 0,
  // How long the last part has been running.
  waited_ms: Int = 0,
  // How long the action has been on its way to the part that was bolted on last.
  handover_ms: Int = 0,
  // Whether a part has ever been bolted on, even if it has come off again.
  has_bolted: Bool = false,
}
  claim @helps >= 0
  claim @has_bolted or (@run.machine.parts.size == 1 and @pace == @chosen_pace == @slowest_pace)
  claim @run.machine.serves_breakfast() or not is_slower(@pace, @slowest_pace)
  // No choice is ever given more time than the pace that a win would count for allows.
  claim @run.machine.serves_breakfast()
    or @slowest_pace == :sunday
    or (@pace != :sunday and @allowed_ms() <= @slowest_pace.allowed_ms(@run.machine.offers().size))
  // The alarm has rung, and at most one part is waiting to fire.
  claim @run.steps() >= 1 and @run.machine.parts.size - @run.steps() <= 1
  // The clock starts when the last part fires, and the game ends just when it runs out.
  claim 0 <= @waited_ms <= @allowed_ms() and (@waited_ms == 0 or not @is_handing_over())
  claim (@run.playhead == @run.last_tick()) == (@waited_ms == @allowed_ms())
  // A part that waits for the player stops short of the end of its time.
  claim @is_timed() or @run.machine.offers().is_empty() or @waited_ms <= @allowed_ms() * 2 / 3
  claim every method { is_fair_play(old self, self) and keeps_pace(old self, self) }
  claim every method { tracks_slowest_pace(old self, self) }

// Whatever a player does, the room stays as it was and no help is forgotten. Without a help, no
// part comes off, and only bolting one on starts the clock again, or a new pace before the first
// part.
spec fn is_fair_play(was: Game, now: Game) -> Bool {
  if now.run.machine.room != was.run.machine.room { return false }
  if now.helps != was.helps { return now.helps == was.helps + 1 }
  now.run.machine.grew_from(was.run.machine)
    and now.run.playhead >= was.run.playhead
    and (now.waited_ms >= was.waited_ms
      or now.run.machine.parts.size > was.run.machine.parts.size
      or (now.pace != was.pace and not now.has_bolted))
}

// Once a part has been bolted on, the pace changes only to one that was chosen beforehand, and only
// as a new part or a help starts the clock again.
spec fn keeps_pace(was: Game, now: Game) -> Bool {
  if not now.has_bolted { return not was.has_bolted }
  if now.pace == was.pace { return true }
  now.pace == was.chosen_pace
    and now.waited_ms == 0
    and (now.helps > was.helps or now.run.machine.parts.size > was.run.machine.parts.size)
}

// A pace counts once it has taken over, unless it was left before the first part or came in with
// the winning mallet, when there's nothing more to choose.
spec fn tracks_slowest_pace(was: Game, now: Game) -> Bool {
  if not now.has_bolted { return now.slowest_pace == now.pace }
  counts = is_slower(now.pace, was.slowest_pace) and not now.run.machine.serves_breakfast()
  now.slowest_pace == if counts { now.pace } else { was.slowest_pace }
}

spec fn is_slower(pace: Pace, other: Pace) -> Bool {
  (pace, other) is (:sunday, :weekday) | (:sunday, :late) | (:weekday, :late)
}

pub fn Game.new(room: Room, pace: Pace) -> Game {
  claim result.run.machine.room == room and result.pace == pace and result.helps == 0
  claim result.run.machine.parts.size == 1 and result.run.outcome() is none
  claim result.chosen_pace == pace and not result.has_bolted

  var run = Run(Machine(room))
  run.play_to(1)
  Game { run, pace, chosen_pace: pace, slowest_pace: pace }
}

// Whether the action has yet to reach the part that was just bolted on.
pub fn Game.is_handing_over(self) -> Bool { @run.steps() < @run.machine.parts.size }

pub fn Game.offers(self) -> List<Part> {
  // They're all on offer for as long as the last part is running.
  spec is_running = 0 < @run.progress(@run.machine.parts.size - 1) < ticks_per_step
  claim if is_running { result == @run.machine.offers() } else { result.is_empty() }

  if @is_handing_over() or @run.playhead == @run.last_tick() { [] } else { @run.machine.offers() }
}

pub fn Game.offer_in(self, slot: Int) -> Part? {
  claim (result is none) == @offers().is_empty()
  claim if result is some(part) { @run.machine.offers().has(part) }
  claim if result is some(part) { part == @offers()[slot.floor_mod(@offers().size)] }

  offers = @offers()
  if offers.is_empty() { none } else { offers[slot.floor_mod(offers.size)] }
}

// The part that a press would bolt on.
pub fn Game.lit(self) -> Part? {
  claim result == @offer_in(@reel.pointed else @reel.middle)

  @offer_in(@reel.lit_slot())
}

// The alarm always waits, so that a player has time to look round the room.
fn Game.is_timed(self) -> Bool { @pace != :sunday and @run.machine.parts.size > 1 }

fn Game.allowed_ms(self) -> Int {
  claim result >= 2 * ticks_per_step and result > @pace.flick_ms * @run.machine.offers().size

  @pace.allowed_ms(@run.machine.offers().size)
}

fn Pace.allowed_ms(self, offer_count: Size) -> Int {
  if offer_count == 0 { last_run_ms } else { @flick_ms * (offer_count + @spare_flicks) }
}

// How far into its time a patient device gets, before it stops and waits for the player.
fn waiting_point_ms(allowed_ms: Int) -> Int { allowed_ms * 2 / 3 }

// The percentage of the time that's left for this choice, or none if there's no hurry.
pub fn Game.percent_left(self) -> Int? {
  claim (result is none)
    == (@pace == :sunday or @run.machine.parts.size == 1 or @offers().is_empty())
  claim if result is some(percent) { 1 <= percent <= 100 }

  if not @is_timed() or @offers().is_empty() { return none }
  100 - 100 * @waited_ms / @allowed_ms()
}

pub fn Game.tick(edit self, ms: u16) {
  claim @run.machine == old @run.machine and @run.playhead >= old @run.playhead
  claim @helps == old @helps and @pace == old @pace and @chosen_pace == old @chosen_pace
  claim @has_bolted == old @has_bolted
  claim if old @is_handing_over() { is_fair_handover(old self, self, ms) }
  claim if not old @is_handing_over() { is_fair_choice(old self, self, ms) }

  if @is_handing_over() { @tick_handover(ms) } else { @tick_choice(ms) }
}

// The action can't reach a new part for 0.4 seconds, and after that it always gets on toward it.
spec fn is_fair_handover(was: Game, now: Game, ms: u16) -> Bool {
  if now.handover_ms != was.handover_ms + ms { return false }
  if now.handover_ms < 400 { return now.is_handing_over() }
  ms == 0 or now.run.playhead > was.run.playhead
}

fn Game.tick_handover(edit self, ms: u16) {
  proved require @is_handing_over()
  claim is_fair_handover(old self, self, ms)

  start = @run.last_tick() - ticks_per_step
  @handover_ms += ms
  furthest = if @handover_ms < shortest_handover_ms { start - 1 } else { start + 1 }
  @run.play_to(min(@run.playhead + 3 * Int(ms) / 2, furthest))
}

// The alarm waits for a choice, and so does any part on a Sunday. Otherwise all of the time counts.
spec fn is_fair_choice(was: Game, now: Game, ms: u16) -> Bool {
  if (now.pace == :sunday or now.run.machine.parts.size == 1) and not was.offers().is_empty() {
    now.run.outcome() is none
  } else {
    now.waited_ms == min(was.waited_ms + ms, now.allowed_ms())
  }
}

fn Game.tick_choice(edit self, ms: u16) {
  proved require not @is_handing_over()
  claim is_fair_choice(old self, self, ms)

  start = @run.last_tick() - ticks_per_step
  allowed = @allowed_ms()
  is_patient = not @is_timed() and not @offers().is_empty()
  @waited_ms = min(@waited_ms + ms, if is_patient { waiting_point_ms(allowed) } else { allowed })
  crawled = ticks_per_step - crawl_ticks + crawl_ticks * @waited_ms / allowed
  @run.play_to(start + min(@waited_ms / 2, crawled))
  @reel.tick(ms, @pace.flick_ms)
}

// Bolts on the part that's lit, if there is one.
pub fn Game.press(edit self) -> Bool {
  claim result == (old @lit() is not none) and @run.playhead == old @run.playhead
  claim if old @lit() is some(part) { @run.machine.parts == old @run.machine.parts + [part] }
  claim if result { @helps == old @helps } else { identical(self, old self) }
  claim if result { @is_handing_over() and @handover_ms == 0 }
  claim if result {
    @pace == old @chosen_pace and @chosen_pace == @pace and @has_bolted
  }

  part = @lit() else return false
  if not @run.bolt(part) { return false }
  (@reel, @waited_ms, @handover_ms, @has_bolted) = (Reel(), 0, 0, true)
  take_over(@chosen_pace, @run.machine, edit @pace, edit @slowest_pace)
  true
}

pub fn Game.hold_at(edit self, slot: Int) {
  claim @lit() == old @offer_in(slot) and (@reel.is_held or @offers().is_empty())
  claim identical(self, Game { ..old self, reel: @reel })

  if not @offers().is_empty() { @reel.hold_at(slot) }
}

pub fn Game.point_at(edit self, slot: Int?) {
  claim @lit() == old @offer_in(slot else @reel.middle)
  claim identical(self, Game { ..old self, reel: @reel })

  if not @offers().is_empty() { @reel.point_at(slot) }
}

// Until the first part is bolted on, a pace takes over at once. After that it waits for `press` or
// `back_up`, so that it can't buy time for the choice in hand.
pub fn Game.choose_pace(edit self, pace: Pace) {
  claim @chosen_pace == pace and @has_bolted == old @has_bolted
  claim identical(@run, old @run) and @helps == old @helps and @lit() == old @lit()
  claim if old @has_bolted or pace == old @pace {
    identical(self, Game { ..old self, chosen_pace: pace })
  } else {
    @pace == pace
  }

  @chosen_pace = pace
  if @has_bolted or pace == @pace { return }

  // The alarm may have rung for longer than the new pace would have counted.
  count = @run.machine.offers().size
  if count > 0 {
    @waited_ms = min(@waited_ms, waiting_point_ms(pace.allowed_ms(count)))
  }

  @reel.restart_flick()
  (@pace, @slowest_pace) = (pace, pace)
}

// Advice is a help even if it isn't taken.
pub fn Game.decline_advice(edit self) {
  claim @helps == old @helps + 1 and identical(self, Game { ..old self, helps: @helps })

  @helps += 1
}

// Where a lost game can be picked up with the fewest parts taken off.
pub fn Game.last_step_with_offers(self) -> Int {
  spec size = @run.machine.parts.size
  claim if @run.outcome() is some(outcome) {
    result == if outcome == :stalled { size } else { size - 1 }
  }

  machine = @run.machine
  if machine.offers().is_empty() { machine.parts.size - 1 } else { machine.parts.size }
}

// Goes back to when the machine had `size` parts, which counts as a help.
pub fn Game.back_up(edit self, size: Int) {
  require 1 <= size <= @run.machine.parts.size
  claim @run.machine.parts == (old @run.machine.parts)[..size] and @run.steps() == size
  claim @helps == old @helps + 1
  claim @waited_ms == 0 and @offers() == @run.machine.offers()
  claim @pace == old @chosen_pace and @chosen_pace == @pace and @has_bolted == old @has_bolted

  @run.rewind(size)
  @helps += 1
  (@reel, @waited_ms) = (Reel(), 0)
  take_over(@chosen_pace, @run.machine, edit @pace, edit @slowest_pace)
}
