import ./fixtures { usual_crews, weekend }
import ./tour { AircraftId }

test "someone who may fly nothing isn't counted in the gap or the even share" {
  var tour = weekend
  tour.club.pilots[0].permitted = []
  tour.club.pilots[2].permitted = []

  // Bob has 90 minutes and Di has 120.
  filled = Sheet(tour, [usual_crews, usual_crews])
  expect gap(filled) == 30 and even_share(filled) == 105
  expect gap(Sheet(weekend, [usual_crews, usual_crews])) == 120
}

test "nor is someone who may only fly an aircraft that isn't on the tour" {
  var tour = weekend
  tour.club.pilots[0].permitted = [AircraftId(3)]
  tour.club.pilots[2].permitted = []
  filled = Sheet(tour, [usual_crews, usual_crews])
  expect gap(filled) == 30 and even_share(filled) == 105
}
