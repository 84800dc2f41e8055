// Changes to a tour's figures. A pin is only touched if its leg, its aircraft or one of its people
// is removed. A flown leg takes new names, and is otherwise left alone.
import ./ids
import ./pruning { lack_only }
import ./renaming { are_only_renamed }
import ./tour { Aircraft, AircraftId, Club, Leg, LegId, Miles, Name, Pilot, PilotId, Tour }

pub fn new_tour(title: Name, club: Club, keeps_club: Bool) -> Tour {
  // The reserve that she set carries over, even if nothing else does.
  claim result.club.reserve == club.reserve
  claim result.title == title and result.legs.is_empty()
  claim if keeps_club {
    result.club == club
  } else {
    result.club.aircraft.is_empty() and result.club.pilots.is_empty()
  }

  Tour { title, club: if keeps_club { club } else { Club { reserve: club.reserve } } }
}

// Each `put` replaces the item that has the same id, or else adds one.
pub fn put_pilot(edit tour: Tour, pilot: Pilot) {
  claim are_only_renamed(tour.legs, old tour.legs) and tour.club.reserve == old tour.club.reserve
  claim tour.club.aircraft == old tour.club.aircraft

  // The loads are worked out from the weight that she entered, and nobody else's changes.
  claim if (old tour.club.pilots).find_where(it => it.id == pilot.id) is some(place) {
    has_replaced(tour.club.pilots, old tour.club.pilots, place, pilot)
  } else {
    tour.club.pilots == old tour.club.pilots + [pilot]
  }

  match tour.club.pilots.find_where(other => other.id == pilot.id) {
    some(at) => tour.club.pilots[at] = pilot
    none => tour.club.pilots.push(pilot)
  }

  tour.legs = renaming.with_names_from(tour.club, tour.legs)
}

spec fn has_replaced<T: Equal>(items: [T], before: [T], place: Int, item: T) -> Bool {
  items.size == before.size and every at, other in before {
    if at == place { items[at] == item } else { items[at] == other }
  }
}

// `flyers` are all the pilots who are permitted to fly it.
pub fn put_aircraft(edit tour: Tour, aircraft: Aircraft, flyers: [PilotId]) {
  claim are_only_renamed(tour.legs, old tour.legs) and tour.club.reserve == old tour.club.reserve
  claim permits_only(tour.club.pilots, old tour.club.pilots, aircraft.id, flyers)
  claim if (old tour.club.aircraft).find_where(it => it.id == aircraft.id) is some(place) {
    has_replaced(tour.club.aircraft, old tour.club.aircraft, place, aircraft)
  } else {
    tour.club.aircraft == old tour.club.aircraft + [aircraft]
  }

  match tour.club.aircraft.find_where(other => other.id == aircraft.id) {
    some(at) => tour.club.aircraft[at] = aircraft
    none => tour.club.aircraft.push(aircraft)
  }

  permit_only(edit tour, aircraft.id, flyers)
  tour.legs = renaming.with_names_from(tour.club, tour.legs)
}

// Just the flyers may fly this aircraft. Weights and all other permissions are as they were.
spec fn permits_only(
  pilots: [Pilot],
  before: [Pilot],
  aircraft: AircraftId,
  flyers: [PilotId],
) -> Bool {
  pilots.size == before.size and every at, pilot in before {
    pilots[at] == (Pilot { ..pilot, permitted: pilots[at].permitted }) and every id: AircraftId {
      pilots[at].permitted.has(id)
        == if id == aircraft { flyers.has(pilot.id) } else { pilot.permitted.has(id) }
    }
  }
}

fn permit_only(edit tour: Tour, aircraft: AircraftId, flyers: [PilotId]) {
  tour.club.pilots =
    tour.club.pilots.map(pilot => with_permission(pilot, aircraft, flyers.has(pilot.id)))
}

pub fn with_permission(pilot: Pilot, aircraft: AircraftId, is_permitted: Bool) -> Pilot {
  if pilot.permitted.has(aircraft) == is_permitted { return pilot }
  others = pilot.permitted.filter(id => id != aircraft)
  Pilot { ..pilot, permitted: if is_permitted { others + [aircraft] } else { others } }
}

// A leg that's replaced keeps its pins and its record, and if it's been flown, its distance too.
pub fn put_leg(edit tour: Tour, leg: Leg) {
  claim every at, before in old tour.legs { tour.legs[at].pins == before.pins }
  claim every at, before in old tour.legs { before.id == leg.id or tour.legs[at] == before }
  claim tour.club == old tour.club
  claim if (old tour.legs).find_where(it => it.id == leg.id) is some(place) {
    before = (old tour.legs)[place]
    distance = if before.is_flown() { before.distance } else { leg.distance }
    has_replaced(tour.legs, old tour.legs, place, Leg {
      ..leg,
      distance,
      pins: before.pins,
      record: before.record,
    })
  } else {
    tour.legs == old tour.legs + [leg]
  }

  match tour.legs.find_where(other => other.id == leg.id) {
    some(at) => {
      var saved = Leg { ..tour.legs[at], day: leg.day, from: leg.from, to: leg.to }
      if not saved.is_flown() { saved.distance = leg.distance }
      tour.legs[at] = saved
    }
    none => tour.legs.push(leg)
  }
}

pub fn remove_leg(edit tour: Tour, id: LegId) {
  claim tour.legs == old tour.legs.filter(leg => leg.id != id or leg.is_flown())
  claim tour.club == old tour.club

  tour.legs.retain(leg => leg.id != id or leg.is_flown())
}

// A crew that they were to fly is unpinned, and one that they were to ride with stays pinned.
pub fn remove_pilot(edit tour: Tour, id: PilotId) {
  claim tour.club.reserve == old tour.club.reserve and tour.club.aircraft == old tour.club.aircraft
  claim tour.club.pilots == old tour.club.pilots.filter(pilot => pilot.id != id)
  claim tour.legs.size == old tour.legs.size
  claim every at, before in old tour.legs {
    if before.is_flown() {
      tour.legs[at] == before
    } else {
      tour.legs[at] == (Leg { ..before, pins: tour.legs[at].pins })
        and lack_only(tour.legs[at].pins, before.pins.filter(pin => pin.pilot != id), id)
    }
  }

  tour.club.pilots.retain(pilot => pilot.id != id)
  for edit leg in tour.legs {
    if not leg.is_flown() { leg.pins = pruning.without_pilot(leg.pins, id) }
  }
}

pub fn remove_aircraft(edit tour: Tour, id: AircraftId) {
  claim tour.club.reserve == old tour.club.reserve
  claim tour.club.aircraft == old tour.club.aircraft.filter(aircraft => aircraft.id != id)
  claim tour.legs.size == old tour.legs.size
  claim every at, before in old tour.legs {
    if before.is_flown() {
      tour.legs[at] == before
    } else {
      tour.legs[at] == (Leg { ..before, pins: tour.legs[at].pins })
        and tour.legs[at].pins == before.pins.filter(pin => pin.aircraft != id)
    }
  }

  // Its id may be used again, and nobody is then permitted to fly the new aircraft by accident.
  claim permits_only(tour.club.pilots, old tour.club.pilots, id, [])

  tour.club.aircraft.retain(aircraft => aircraft.id != id)
  permit_only(edit tour, id, [])
  for edit leg in tour.legs {
    if not leg.is_flown() { leg.pins = pruning.without_aircraft(leg.pins, id) }
  }
}

pub fn is_shortcut(leg: Leg, to_stop: Miles, onward: Miles) -> Bool {
  to_stop + onward < leg.distance
}

// Splits a leg in two, unless it's been flown or the halves would be a shortcut. Its pinned crews
// stay together for both halves.
pub fn add_fuel_stop(edit tour: Tour, id: LegId, stop: Name, to_stop: Miles, onward: Miles) {
  // A stop never makes the tour shorter, which would leave some hop with too little fuel.
  spec before = old tour.legs
  claim tour.legs.sum(leg => Int(leg.distance)) >= before.sum(leg => Int(leg.distance))

  claim tour.club == old tour.club
  claim if before.find_where(leg => leg.id == id) is some(split)
      and not before[split].is_flown()
      and to_stop + onward >= before[split].distance {
    tour.legs.size == before.size + 1
      and tour.legs[..split] == before[..split]
      and tour.legs[split] == (Leg { ..before[split], to: stop, distance: to_stop })
      and tour.legs[split + 1]
        == (Leg { ..before[split], id: tour.legs[split + 1].id, from: stop, distance: onward })
      and tour.legs[split + 2..] == before[split + 1..]
  } else {
    tour.legs == before
  }

  at = tour.legs.find_where(leg => leg.id == id) else return
  if tour.legs[at].is_flown() or is_shortcut(tour.legs[at], to_stop, onward) { return }

  second = Leg { ..tour.legs[at], id: ids.new_leg_id(tour), from: stop, distance: onward }
  tour.legs[at].to = stop
  tour.legs[at].distance = to_stop
  tour.legs.insert(at + 1, second)
}
