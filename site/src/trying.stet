// The swap that the organizer is trying. Nothing on the sheet changes until she makes it.
import ./changes
import ./state
import ./swaps { Swap, Target }
import ./tour { PilotId }

// Someone who's been picked to move, on the leg at this position.
pub data Held { at: Size, mover: PilotId }

pub var held: Held? = none
var target: Target? = none

pub live swap = if @target is some(chosen) and @held is some(picked) {
  some(Swap { at: picked.at, mover: picked.mover, target: chosen })
} else {
  none
}

// A swap is about one sheet, so it's dropped at an undo, a reshuffle or another tab's change.
task drop_stale_swap {
  restart on state.sheet

  cancel()
}

// The swap that choosing this seat would try.
pub fn swap_with(at: Size, seat: Target) -> Swap? {
  picked = try @held
  offered = Swap { at, mover: picked.mover, target: seat }
  if picked.at == at and offered.is_worth_trying(state.sheet) { offered } else { none }
}

// The first seat that's chosen on a leg picks someone up, and choosing it again puts them back.
pub fn choose(at: Size, seat: Target) {
  if swap_with(at, seat) is not none {
    @target = seat
  } else if seat is :person(mover) and @held != (Held { at, mover }) {
    pick_up(Held { at, mover })
  } else {
    cancel()
  }
}

pub fn pick_up(picked: Held) {
  @held = picked
  @target = none
}

// Tries the seat that a drag is over, if that's one to try.
pub fn aim(seat: Target?) {
  at = (@held else return).at
  @target = if seat is some(over) and swap_with(at, over) is not none { seat } else { none }
}

pub fn cancel() {
  @held = none
  @target = none
}

pub fn make(and_pin: Bool = false) {
  chosen = copy (@swap else return)
  if not chosen.is_allowed(state.sheet) { return }

  cancel()
  changes.make_swap(chosen, and_pin)
}
