import ./fixtures { usual_crews, weekend }

test "someone who may fly nothing isn't counted in the gap or the even share" {
  var tour = weekend
  tour.club.pilots[0].permitted = []
  tour.club.pilots[2].permitted = []

  // Bob has 90 minutes and Di has 120.
  filled = Sheet(tour, [usual_crews, usual_crews])
  expect gap(filled) == 30 and even_share(filled) == 105
  expect gap(Sheet(weekend, [usual_crews, usual_crews])) == 120
}
