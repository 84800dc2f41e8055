import json
import random
import ./fixtures { ann, bob, cy, half_flown_sheet, in_tourer, usual_crews, weekend, weekend_sheet }
import ./edits
import ./model { least_squares, squares, totals }
import ./obstacles
import ./records
import ./sample { island_week }
import ./tour { LegId, PilotId }

test "a small tour gets the fairest sheet there is, and only impossible legs are open" {
  set_time_limit(120s)
  var rng = random.new(each(0..40))
  club = model.random_small_club(edit rng)
  dealt = deal(model.random_tour(edit rng, club, 3), 1)

  expect squares(dealt) == least_squares(dealt.tour)
  for at, leg in dealt.tour.legs {
    expect (dealt.seatings[at] is none) == model.every_seating(club, leg).is_empty()
  }
}

test "a deal's passengers couldn't sit anywhere that leaves the tightest aircraft more to spare" {
  set_time_limit(120s)
  var rng = random.new(each(0..40))
  var club = model.random_club(edit rng, 3, rng.between(5, 6))
  if each(false, true) { model.add_fills(edit rng, edit club) }
  dealt = deal(model.random_tour(edit rng, club, 3), 1)

  for at, leg in dealt.tour.legs {
    crews = dealt.seatings[at] else continue
    flyers = crews.map(crew => crew.pilot)
    rivals = model.every_seating(club, leg).filter(it => it.map(crew => crew.pilot) == flyers)
    expect model.least_spare(club, leg, crews)
      == rivals.filter_map(it => model.least_spare(club, leg, it)).max()
  }
}

test "pinned crews survive a reshuffle that moves the others" {
  var first = deal(island_week, 0)
  crews = first.seatings[2] else panic("Tuesday can be flown")
  first.pin(2, crews[0])

  second = deal(first.tour, each(1..4))
  expect second.seatings[2] is some(after) and after[0] == crews[0]
  expect second.seatings != first.seatings
}

test "a revision leaves a sheet alone if it can't be bettered" {
  fairest = deal(weekend_sheet().tour, each(1..4))
  expect revise(fairest, fairest.tour) == fairest
}

test "a pinned crew that no longer fits keeps its pin, and opens its leg until it fits again" {
  var pinned = weekend_sheet()
  pinned.pin(0, usual_crews[1])
  var heavier = copy pinned.tour
  heavier.club.pilots[3].weight = 91

  revised = revise(pinned, heavier)
  expect revised.seatings[0] is none and revised.tour.legs[0].pins == [usual_crews[1]]
  expect revise(revised, pinned.tour).seatings[0] is some(crews) and crews[1] == usual_crews[1]
}

test "an empty tour has an empty sheet" {
  expect deal(Tour { title: "Empty" }, 0).seatings.is_empty()
}

test "new names and a new order leave even an unfair sheet's crews alone" {
  unfair = weekend_sheet()
  var tour = copy unfair.tour
  tour.club.pilots[0].name = "Anne"
  tour.legs.reverse()
  expect revise(unfair, tour).seatings == unfair.seatings.reversed()

  tour.club.reserve = 39
  expect squares(revise(Sheet(unfair.tour, [usual_crews, usual_crews]), tour))
    == least_squares(tour)
}

test "a leg that a pinned stranger keeps open doesn't count toward anyone's share" {
  var tour = weekend
  tour.legs.push(Leg {
    ..tour.legs[0],
    id: LegId(23),
    pins: [in_tourer(bob, [PilotId(99), PilotId(98)])],
  })

  dealt = deal(tour, 0)
  expect dealt.seatings[2] is none and totals(dealt).sorted() == [30, 40, 60, 80]
}

test "a file with a few wrong digits is refused, or else can be filled and explained" {
  set_time_limit(120s)
  var rng = random.new(each(0..600))
  var tour = weekend
  for edit leg in tour.legs { leg.pins = [usual_crews[1]] }

  var file = json.encode(Sheet(tour, [usual_crews, none])).into_bytes()
  digits = List.filled_by(file.size, at => at).filter(at => file[at].is_digit())
  for at in rng.sample(digits, rng.between(1, 3)) { file[at] = "0123456789"[rng.below(10)] }

  var opened = json.try_decode<Sheet>(file.utf8_lossy()) else return
  Tour { club, legs, .. } = copy opened.tour
  expect opened.seatings[0] is some(crews) and model.every_seating(club, legs[0]).has(crews)

  reshuffle(edit opened, 0)
  is_impossible = model.every_seating(club, legs[1]).is_empty()
  expect (opened.seatings[1] is none) == is_impossible
  expect (obstacles.obstacle(club, legs[1]) is not none) == is_impossible
}

test "a new name that reaches a record moves nobody either" {
  unfair = Sheet(copy half_flown_sheet().tour, [none, usual_crews])
  var tour = copy unfair.tour
  edits.put_pilot(edit tour, Pilot { ..tour.club.pilots[0], name: "Anne" })
  edits.put_aircraft(edit tour, Aircraft { ..tour.club.aircraft[0], name: "Big" }, [ann, bob, cy])
  expect tour.legs != unfair.tour.legs and revise(unfair, tour).seatings == unfair.seatings
}

test "an unmarked leg keeps unfair crews, even if a file has the fleet in another order" {
  var tour = copy half_flown_sheet().tour
  tour.legs[1].pins = usual_crews
  var crews = usual_crews
  if each(false, true) {
    tour.club.aircraft.reverse()
    crews.reverse()
  }

  unmarked = revise_around(Sheet(copy tour, [none, crews]), records.unmarked(tour, 0), 0)
  expect unmarked.seatings[0] == crews and totals(unmarked) == [0, 90, 0, 120]
}

test "a leg that a file leaves open for no reason is filled when another that day is marked" {
  var tour = weekend
  tour.legs[1].day = "Sat"
  sheet = Sheet(tour, [usual_crews, none])
  marked = revise_around(sheet, records.marked(sheet, 0, [65, 95]), 0)
  expect totals(marked).sorted() == [30, 40, 65, 95]
}
