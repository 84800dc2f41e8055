import ./edits
import ./fixtures { ann, di, half_flown_sheet, outward_record, usual_crews, weekend }
import ./tour { AircraftId }

test "someone who may fly nothing isn't counted in the gap or the even share" {
  var tour = weekend
  tour.club.pilots[0].permitted = []
  tour.club.pilots[2].permitted = []

  // Bob has 90 minutes and Di has 120.
  filled = Sheet(tour, [usual_crews, usual_crews])
  expect gap(filled) == 30 and even_share(filled) == 105
  expect gap(Sheet(weekend, [usual_crews, usual_crews])) == 120
}

test "nor is someone who may only fly an aircraft that isn't on the tour" {
  var tour = weekend
  tour.club.pilots[0].permitted = [AircraftId(3)]
  tour.club.pilots[2].permitted = []
  filled = Sheet(tour, [usual_crews, usual_crews])
  expect gap(filled) == 30 and even_share(filled) == 105
}

test "someone who has left is listed once, and isn't counted in the gap or the even share" {
  var tour = copy half_flown_sheet().tour
  tour.legs[1].record = outward_record
  expect departed(tour).is_empty() and gap(Sheet(tour, [none, none])) == 190
  edits.remove_pilot(edit tour, di)

  // Bob has 130 minutes, Ann and Cy have none, and Di had 190.
  flown = Sheet(tour, [none, none])
  expect gap(flown) == 130 and even_share(flown) == 43 and flown.minutes(di) == 190
  edits.remove_pilot(edit tour, ann)
  expect departed(tour).map(pilot => pilot.id) == [ann, di]
}
