// The reel flicks through the offers, like a fruit machine's. Its slots are numbered without end,
// and the offers repeat along them.

pub type Reel {
  // The slot that's in the middle.
  pub readonly middle: Int = 0,
  // The slot under the mouse, which is lit in place of the middle one.
  pub readonly pointed: Int? = none,
  // Once a player has steered the reel, it stops flicking.
  pub readonly is_held: Bool = false,
  dwell_ms: Int = 0,
}

pub fn Reel.new() -> Reel { Reel {} }

pub fn Reel.lit_slot(self) -> Int {
  claim if @pointed is some(slot) { result == slot } else { result == @middle }

  @pointed else @middle
}

pub fn Reel.tick(edit self, ms: Int, flick_ms: Int) {
  claim @pointed == old @pointed and @is_held == old @is_held

  // It never skips an offer, nor moves from one that a player has picked out.
  claim @middle == old @middle or @middle == old @middle + 1
  claim if @is_held or @pointed is not none { @middle == old @middle }

  if @is_held or @pointed is not none { return }
  @dwell_ms += ms
  if @dwell_ms >= flick_ms {
    @dwell_ms -= flick_ms
    @middle += 1
  }
}

// The slot in the middle gets a whole flick from now, as it needs when flicks change their length.
pub fn Reel.restart_flick(edit self) {
  claim identical(self, Reel { ..old self, dwell_ms: 0 })

  @dwell_ms = 0
}

pub fn Reel.hold_at(edit self, slot: Int) {
  claim @lit_slot() == slot and @middle == slot and @is_held

  self = Reel { middle: slot, is_held: true }
}

pub fn Reel.point_at(edit self, slot: Int?) {
  claim identical(self, Reel { ..old self, pointed: slot })

  @pointed = slot
}

// One slot for each offer, round the middle one.
pub fn Reel.slots(self, offer_count: Int) -> List<Int> {
  claim result.size == offer_count
    and (offer_count == 0 or result[(offer_count - 1) / 2] == @middle)
  claim every i in 0..result.size { result[i] == result[0] + i }

  first = @middle - (offer_count - 1) / 2
  List.filled_by(offer_count, i => first + i)
}
