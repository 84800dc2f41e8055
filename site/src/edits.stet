// Changes to a tour's figures. A pin is only touched if its leg, its aircraft or one of its people
// is removed.
import ./tour { Aircraft, AircraftId, Leg, LegId, Miles, Name, Pilot, PilotId, Tour }

pub fn new_pilot_id(tour: Tour) -> PilotId {
  PilotId(unused(tour.club.pilots.map(it => Int(it.id))))
}

pub fn new_aircraft_id(tour: Tour) -> AircraftId {
  AircraftId(unused(tour.club.aircraft.map(it => Int(it.id))))
}

pub fn new_leg_id(tour: Tour) -> LegId { LegId(unused(tour.legs.map(it => Int(it.id)))) }

fn unused(ids: [Int]) -> Int {
  var id = 1
  while ids.has(id) { id += 1 }

  id
}

// Each `put` replaces the item that has the same id, or else adds one.
pub fn put_pilot(edit tour: Tour, pilot: Pilot) {
  claim tour.legs == old tour.legs and tour.club.reserve == old tour.club.reserve

  match tour.club.pilots.find_where(other => other.id == pilot.id) {
    some(at) => tour.club.pilots[at] = pilot
    none => tour.club.pilots.push(pilot)
  }
}

// `flyers` are all the pilots who are permitted to fly it.
pub fn put_aircraft(edit tour: Tour, aircraft: Aircraft, flyers: [PilotId]) {
  claim tour.legs == old tour.legs and tour.club.reserve == old tour.club.reserve

  match tour.club.aircraft.find_where(other => other.id == aircraft.id) {
    some(at) => tour.club.aircraft[at] = aircraft
    none => tour.club.aircraft.push(aircraft)
  }

  permit_only(edit tour, aircraft.id, flyers)
}

fn permit_only(edit tour: Tour, aircraft: AircraftId, flyers: [PilotId]) {
  tour.club.pilots =
    tour.club.pilots.map(pilot => with_permission(pilot, aircraft, flyers.has(pilot.id)))
}

pub fn with_permission(pilot: Pilot, aircraft: AircraftId, is_permitted: Bool) -> Pilot {
  if pilot.permitted.has(aircraft) == is_permitted { return pilot }
  others = pilot.permitted.filter(id => id != aircraft)
  Pilot { ..pilot, permitted: if is_permitted { others + [aircraft] } else { others } }
}

// A leg that's replaced keeps its pins.
pub fn put_leg(edit tour: Tour, leg: Leg) {
  claim every at, before in old tour.legs { tour.legs[at].pins == before.pins }

  match tour.legs.find_where(other => other.id == leg.id) {
    some(at) => tour.legs[at] = Leg { ..leg, pins: copy tour.legs[at].pins }
    none => tour.legs.push(leg)
  }
}

// A crew that they were to fly is unpinned, and one that they were to ride with stays pinned.
pub fn remove_pilot(edit tour: Tour, id: PilotId) {
  tour.club.pilots.retain(pilot => pilot.id != id)
  for edit leg in tour.legs {
    leg.pins.retain(pin => pin.pilot != id)
    for edit pin in leg.pins { pin.passengers.retain(person => person != id) }
  }
}

pub fn remove_aircraft(edit tour: Tour, id: AircraftId) {
  tour.club.aircraft.retain(aircraft => aircraft.id != id)
  permit_only(edit tour, id, [])
  for edit leg in tour.legs { leg.pins.retain(pin => pin.aircraft != id) }
}

// Splits a leg in two. Its pinned crews stay together for both halves.
pub fn add_fuel_stop(edit tour: Tour, id: LegId, stop: Name, to_stop: Miles, onward: Miles) {
  at = tour.legs.find_where(leg => leg.id == id) else return
  second = Leg { ..tour.legs[at], id: new_leg_id(tour), from: stop, distance: onward }
  tour.legs[at].to = stop
  tour.legs[at].distance = to_stop
  tour.legs.insert(at + 1, second)
}
