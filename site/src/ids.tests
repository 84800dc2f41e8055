import ./edits
import ./fixtures { di, half_flown_sheet, in_trainer, outward_record, tourer, weekend }

test "a newcomer doesn't inherit a permission or a pin that a file left behind" {
  var tour = weekend
  tour.club.pilots[3].permitted.push(AircraftId(3))
  tour.legs[0].pins = [in_trainer(di, [PilotId(1)])]
  expect new_aircraft_id(tour) != AircraftId(3)
  expect new_pilot_id(tour) != PilotId(1)
}

test "a newcomer doesn't get the id of someone who is only on a flown leg" {
  var tour = copy half_flown_sheet().tour
  edits.remove_aircraft(edit tour, tourer.id)
  expect new_aircraft_id(tour) == AircraftId(3)

  var record = outward_record
  record.club.pilots[0].id = PilotId(1)
  record.crews[1].passengers = [PilotId(1)]
  tour.legs[0].record = record
  expect new_pilot_id(tour) == PilotId(2)
}
