// The sheet that the page shows, which is kept in the browser, and its history.
import storage
import extra/undo
import ./planner
import ./sample
import ./sheet { Sheet }
import ./tour { Crew, Tour }

var history = undo.History<Sheet>.new()

// After another tab has saved, an undo here would erase its work.
live saved = storage.slot<Sheet?>("crew-sheet", none, on.outside_change: @history.clear())

pub live sheet = @saved.value else sample_sheet()
pub live tour = @sheet.tour
pub live club = @tour.club
pub live is_unreadable = @saved.is_unreadable
pub live can_undo = @history.can_undo()
pub live can_redo = @history.can_redo()

pub fn sample_sheet() -> Sheet { planner.deal(sample.island_week, 3) }

// Every change goes through here, as one step that can be undone.
pub fn change(make_change: fn(edit Sheet)) {
  var next = copy @sheet
  make_change(edit next)
  if next == @sheet { return }

  @history.record(@sheet)
  @saved.set(next)
}

pub fn go_back() {
  var next = copy @sheet
  if @history.undo(edit next) { @saved.set(next) }
}

pub fn go_forward() {
  var next = copy @sheet
  if @history.redo(edit next) { @saved.set(next) }
}

pub fn replace(next: Sheet) { change(it => it = next) }

pub fn revise(make_change: fn(edit Tour)) {
  var next = copy @tour
  make_change(edit next)
  change(it => it = planner.revise(it, next))
}

pub fn reshuffle() {
  seed = Random.below(1_000_000)
  change(it => planner.reshuffle(edit it, seed))
}

pub fn pin(at: Size, crew: Crew) { change(it => it.pin(at, crew)) }

pub fn unpin(at: Size, crew: Crew) {
  change(it => {
    before = copy it
    it.unpin(at, crew)

    // The pin may have been what kept this leg open.
    if it.seatings[at] is none { it = planner.revise(before, it.tour) }
  })
}
