// The sheet that the page shows, which is kept in the browser.
import storage
import ./planner
import ./sample

const sample_sheet = planner.deal(sample.island_week, 3)

live saved = storage.slot("crew-sheet", sample_sheet)

pub live sheet = @saved.value
pub live tour = @sheet.tour
pub live club = @tour.club
