import ./fixtures {
  ann, bob, di, half_flown_sheet, in_trainer, outward, outward_record, tourer, trainer, usual_crews,
  weekend,
}
import ./words

fn all_pinned() -> Tour {
  Tour { ..weekend, legs: [Leg { ..outward, pins: usual_crews }] }
}

test "a pin outlasts its passenger, but not its pilot" {
  var tour = all_pinned()
  remove_pilot(edit tour, ann)
  expect tour.legs[0].pins == [usual_crews[0], in_trainer(di, [])]
  remove_pilot(edit tour, bob)
  expect tour.legs[0].pins == [in_trainer(di, [])]
  expect tour.club.pilots.map(pilot => pilot.name).join(" ") == "Cy Di"
}

test "a removed aircraft leaves no pins or permissions for the next one with its id" {
  var tour = all_pinned()
  remove_aircraft(edit tour, tourer.id)
  expect ids.new_aircraft_id(tour) == tourer.id
  expect tour.legs[0].pins == [usual_crews[1]]
  expect not tour.club.pilots.any(pilot => pilot.permitted.has(tourer.id))
}

test "saving an aircraft sets who may fly it, and leaves other permissions alone" {
  var tour = weekend
  put_aircraft(edit tour, trainer, [ann, bob])
  expect tour.club.pilots.map(it => it.permitted.has(trainer.id)) == [true, true, false, false]
  expect tour.club.pilots.map(it => it.permitted.has(tourer.id)) == [true, true, true, false]
}

test "a fuel stop makes two legs, which both have the pins" {
  var tour = all_pinned()
  add_fuel_stop(edit tour, outward.id, "Halfway", 50, 75)
  expect tour.legs.map(words.route) == ["Home to Halfway", "Halfway to Away"]
  expect tour.legs.map(words.day_and_distance) == ["Sat · 50 nm", "Sat · 75 nm"]
  expect tour.legs.all(leg => leg.pins == usual_crews)
}

test "a fuel stop may keep a leg's distance, but not shorten it" {
  var tour = all_pinned()
  add_fuel_stop(edit tour, outward.id, "Halfway", 50, 69)
  expect tour == all_pinned()
  add_fuel_stop(edit tour, outward.id, "Halfway", 50, 70)
  expect tour.legs.map(words.day_and_distance) == ["Sat · 50 nm", "Sat · 70 nm"]
}

fn half_flown() -> Tour {
  var tour = copy half_flown_sheet().tour
  tour.legs[0].pins = usual_crews
  tour
}

test "no change of figures alters a flown leg, splits it or removes it" {
  var tour = half_flown()
  match each(0..7) {
    0 => put_pilot(edit tour, Pilot { id: di, name: "Di", weight: 200, permitted: [] })
    1 => put_aircraft(edit tour, Aircraft { ..trainer, speed: 30, tank: 1 }, [])
    2 => put_leg(edit tour, Leg { ..outward, distance: 500 })
    3 => remove_leg(edit tour, outward.id)
    4 => remove_pilot(edit tour, di)
    5 => remove_aircraft(edit tour, trainer.id)
    else => add_fuel_stop(edit tour, outward.id, "Halfway", 50, 75)
  }

  expect tour.legs == half_flown().legs
}

test "a flown leg's day and airfields can be mended" {
  var tour = half_flown()
  put_leg(edit tour, Leg { ..outward, day: "Fri", from: "Base", to: "Coast" })
  expect words.route(tour.legs[0]) == "Base to Coast" and tour.legs[0].day == "Fri"
  expect tour.legs[0].record == outward_record
}

test "a record takes new names but not new figures, and keeps them when their owners go" {
  var tour = half_flown()
  put_pilot(edit tour, Pilot { id: di, name: "Diana", weight: 75, permitted: [] })
  remove_pilot(edit tour, di)
  put_aircraft(edit tour, Aircraft { ..trainer, name: "Cub", speed: 70 }, [])
  remove_aircraft(edit tour, trainer.id)

  var expected = outward_record
  expected.club.pilots[3].name = "Diana"
  expected.club.aircraft[1].name = "Cub"
  expect tour.legs[0].record == expected
}
