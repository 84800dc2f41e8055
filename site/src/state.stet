// The sheet that the page shows, which is kept in the browser, and its history.
import storage
import extra/undo
import widgets/toasts
import ./planner
import ./sample
import ./sheet { Sheet }
import ./tour { AircraftId, max_aircraft }

var history = undo.History<Sheet>.new()

// After another tab has saved, an undo here would erase its work.
live saved = storage.slot<Sheet?>("crew-sheet", none, on.outside_change: @history.clear())

pub live sheet = @saved.value else sample_sheet()
pub live tour = @sheet.tour
pub live club = @tour.club
pub live is_unreadable = @saved.is_unreadable
pub live can_undo = @history.can_undo()
pub live can_redo = @history.can_redo()

pub fn sample_sheet() -> Sheet { planner.deal(sample.island_week, 3) }

// The number of an aircraft's color. Those that are only on flown legs share the last one.
pub fn livery(id: AircraftId) -> Int {
  @club.aircraft.find_where(aircraft => aircraft.id == id) else max_aircraft
}

// Everything in changes.stet goes through here, as one step that can be undone. Returns false if it
// was refused, in which case she has been told why.
pub fn change(make_change: fn(edit Sheet)) -> ignorable Bool {
  var next = copy @sheet
  make_change(edit next)
  if next == @sheet { return true }

  @history.record(@sheet)
  save(next)
}

// A tab that has slept may not have heard of another's work, and mustn't write over it.
fn save(next: Sheet) -> ignorable Bool {
  seen = copy @saved.value
  was_current = @saved.change(newest => {
    if newest != seen { return false }
    newest = next
    true
  })

  if not was_current {
    @history.clear()
    toasts.show(
      "That wasn't done, since the tour had changed in another tab. This is the latest.",
      kind: :warning,
    )
  }

  was_current
}

pub fn go_back() {
  var next = copy @sheet
  if @history.undo(edit next) { save(next) }
}

pub fn go_forward() {
  var next = copy @sheet
  if @history.redo(edit next) { save(next) }
}
