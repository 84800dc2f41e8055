// Chooses the id for a new pilot, aircraft or leg. A record, or a file that was edited by hand, may
// still mention one that has gone, and its id isn't free until nothing does.
import ./tour { AircraftId, LegId, PilotId, Tour }

pub fn new_pilot_id(tour: Tour) -> PilotId {
  // A new pilot replaces nobody, is in no pinned crew, and takes over nobody's flown legs.
  claim every pilot in tour.club.pilots { pilot.id != result }
  claim every leg in tour.legs {
    every pin in leg.pins { not pin.has(result) }
  }

  claim every leg in tour.legs {
    if leg.record is some(record) {
      every pilot in record.club.pilots { pilot.id != result }
    }
  }

  PilotId(unused(id => mentions_pilot(tour, PilotId(id))))
}

pub fn new_aircraft_id(tour: Tour) -> AircraftId {
  // A new aircraft replaces no other, and comes with no permissions, pins or flown legs.
  claim every aircraft in tour.club.aircraft { aircraft.id != result }
  claim every pilot in tour.club.pilots { not pilot.permitted.has(result) }
  claim every leg in tour.legs {
    every pin in leg.pins { pin.aircraft != result }
  }

  claim every leg in tour.legs {
    if leg.record is some(record) {
      every aircraft in record.club.aircraft { aircraft.id != result }
    }
  }

  AircraftId(unused(id => mentions_aircraft(tour, AircraftId(id))))
}

pub fn new_leg_id(tour: Tour) -> LegId {
  claim every leg in tour.legs { leg.id != result }

  LegId(unused(id => tour.legs.any(leg => leg.id == LegId(id))))
}

fn mentions_pilot(tour: Tour, id: PilotId) -> Bool {
  tour.club.has_pilot(id)
    or tour.legs.any(leg => leg.pins.any(pin => pin.has(id)))
    or tour.legs.any(leg => leg.record is some(it) and it.club.has_pilot(id))
}

fn mentions_aircraft(tour: Tour, id: AircraftId) -> Bool {
  tour.club.has_aircraft(id)
    or tour.club.pilots.any(pilot => pilot.permitted.has(id))
    or tour.legs.any(leg => leg.pins.any(pin => pin.aircraft == id))
    or tour.legs.any(leg => leg.record is some(it) and it.club.has_aircraft(id))
}

fn unused(is_used: fn(Int) -> Bool) -> Int {
  var id = 1
  while is_used(id) { id += 1 }

  id
}
