// Each change that the page can make to the sheet, and the message that follows it. The views call
// these, and these call the planner.
import widgets/toasts
import ./edits
import ./planner
import ./records
import ./sheet { Sheet }
import ./state
import ./swaps { Swap }
import ./tour { Crew, Minutes, Name, Tour }
import ./words

// The message is worded from the sheets before and after, and isn't shown if the change is refused.
fn change_and_tell(make_change: fn(edit Sheet), message: fn(Sheet, Sheet) -> Text) {
  before = copy state.sheet
  if state.change(make_change) { toasts.show(message(before, state.sheet)) }
}

// Edits the tour and shares the flying out again. The message starts with `news`, and goes on to
// what that did to the sheet, which may be out of sight.
pub fn edit_tour(news: Str, make_edit: fn(edit Tour)) {
  change_and_tell(
    sheet => sheet = edited(sheet, make_edit),
    (before, after) => words.outcome(news, before, after),
  )
}

// This is for a new title or a new order, which moves nobody and so needs no message.
pub fn edit_tour_quietly(make_edit: fn(edit Tour)) {
  state.change(sheet => sheet = edited(sheet, make_edit))
}

fn edited(sheet: Sheet, make_edit: fn(edit Tour)) -> Sheet {
  var tour = copy sheet.tour
  make_edit(edit tour)
  planner.revise(sheet, tour)
}

pub fn mark(at: Size, minutes: List<Minutes>) {
  change_record(at, "Marked leg {at + 1} as flown.", records.marked(state.sheet, at, minutes))
}

pub fn correct(at: Size, minutes: List<Minutes>) {
  change_record(at, "Corrected leg {at + 1}.", records.corrected(state.tour, at, minutes))
}

pub fn unmark(at: Size) {
  change_record(at, "Unmarked leg {at + 1}.", records.unmarked(state.tour, at))
}

fn change_record(at: Size, news: Str, next: Tour) {
  change_and_tell(
    sheet => sheet = planner.revise_around(sheet, next, at),
    (before, after) => words.outcome_of_record(news, before, after),
  )
}

pub fn pin(at: Size, crew: Crew) { state.change(sheet => sheet.pin(at, crew)) }

pub fn unpin(at: Size, crew: Crew) { state.change(sheet => sheet.unpin(at, crew)) }

// The pin may have been what kept the leg open, so here the flying is shared out again.
pub fn unpin_on_open_leg(at: Size, crew: Crew) {
  news = "Unpinned {words.names(state.club, crew.everyone())}."
  var unpinned = copy state.sheet
  unpinned.unpin(at, crew)
  edit_tour(news, tour => tour = copy unpinned.tour)
}

// With `and_pin`, the crews that the swap changes are pinned, so that no reshuffle undoes it.
pub fn make_swap(swap: Swap, and_pin: Bool) {
  effects = swap.effects(state.sheet)
  state.change(sheet => {
    swap.make(edit sheet)
    if and_pin {
      for effect in effects { sheet.pin(swap.at, effect.crew) }
    }
  })
}

pub fn reshuffle() {
  seed = Random.below(1_000_000)
  change_and_tell(sheet => planner.reshuffle(edit sheet, seed), words.outcome_of_reshuffle)
}

pub fn start_tour(title: Name, keeps_club: Bool) {
  load(planner.deal(edits.new_tour(title, state.club, keeps_club), 0))
}

pub fn load(next: Sheet) { state.change(sheet => sheet = next) }
