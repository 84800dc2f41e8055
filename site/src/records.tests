import ./edits
import ./fixtures {
  ann, bob, di, half_flown_sheet, outward_record, tourer, usual_crews, weekend, weekend_sheet,
}

test "marking records the crews on the sheet, with today's figures" {
  expect marked(weekend_sheet(), 0, [65, 95]) == half_flown_sheet().tour
}

test "neither an open leg nor a flown one can be marked" {
  expect marked(Sheet(weekend, [none, none]), 0, [65, 95]) == weekend
  expect marked(half_flown_sheet(), 0, [1, 1]) == half_flown_sheet().tour
}

test "a correction keeps the record's own figures" {
  var tour = copy half_flown_sheet().tour
  tour.club.reserve = 240
  expect corrected(tour, 0, [4000, 1]).legs[0].record
    == Record { ..outward_record, minutes: [4000, 1] }
}

// Removes any choice of these three pilots and the Tourer.
fn send_home(edit tour: Tour, choice: Int) {
  for bit, id in [ann, bob, di] {
    if (choice >> bit) % 2 == 1 { edits.remove_pilot(edit tour, id) }
  }

  if choice >= 8 { edits.remove_aircraft(edit tour, tourer.id) }
}

test "an unmarked leg has the pins that it would have had if it had never been marked" {
  var sheet = weekend_sheet()
  for crew in usual_crews { sheet.pin(0, crew) }

  var flown = marked(sheet, 0, [65, 95]), never_flown = copy sheet.tour
  choice = each(0..16)
  send_home(edit flown, choice)
  send_home(edit never_flown, choice)
  expect unmarked(flown, 0) == never_flown
}
