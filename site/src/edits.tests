import ./fixtures { ann, bob, di, in_trainer, outward, tourer, trainer, usual_crews, weekend }
import ./words

fn all_pinned() -> Tour {
  Tour { ..weekend, legs: [Leg { ..outward, pins: usual_crews }] }
}

test "a pin outlasts its passenger, but not its pilot" {
  var tour = all_pinned()
  remove_pilot(edit tour, ann)
  expect tour.legs[0].pins == [usual_crews[0], in_trainer(di, [])]
  remove_pilot(edit tour, bob)
  expect tour.legs[0].pins == [in_trainer(di, [])]
  expect tour.club.pilots.map(pilot => pilot.name).join(" ") == "Cy Di"
}

test "a removed aircraft leaves no pins or permissions for the next one with its id" {
  var tour = all_pinned()
  remove_aircraft(edit tour, tourer.id)
  expect new_aircraft_id(tour) == tourer.id
  expect tour.legs[0].pins == [usual_crews[1]]
  expect not tour.club.pilots.any(pilot => pilot.permitted.has(tourer.id))
}

test "saving an aircraft sets who may fly it, and leaves other permissions alone" {
  var tour = weekend
  put_aircraft(edit tour, trainer, [ann, bob])
  expect tour.club.pilots.map(it => it.permitted.has(trainer.id)) == [true, true, false, false]
  expect tour.club.pilots.map(it => it.permitted.has(tourer.id)) == [true, true, true, false]
}

test "a fuel stop makes two legs, which both have the pins" {
  var tour = all_pinned()
  add_fuel_stop(edit tour, outward.id, "Halfway", 50, 75)
  expect tour.legs.map(words.route) == ["Home to Halfway", "Halfway to Away"]
  expect tour.legs.map(words.day_and_distance) == ["Sat · 50 nm", "Sat · 75 nm"]
  expect tour.legs.all(leg => leg.pins == usual_crews)
}

test "a newcomer doesn't inherit a permission or a pin that a file left behind" {
  var tour = weekend
  tour.club.pilots[3].permitted.push(AircraftId(3))
  tour.legs[0].pins = [in_trainer(di, [PilotId(1)])]
  expect new_aircraft_id(tour) != AircraftId(3)
  expect new_pilot_id(tour) != PilotId(1)
}
