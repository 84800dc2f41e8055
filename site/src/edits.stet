// Changes to a tour's figures. A pin is only touched if its leg, its aircraft or one of its people
// is removed. A flown leg takes new names, and is otherwise left alone.
import ./pruning { lack_only }
import ./tour { Aircraft, AircraftId, Club, Leg, LegId, Miles, Name, Pilot, PilotId, Record, Tour }

pub fn new_tour(title: Name, club: Club, keeps_club: Bool) -> Tour {
  // The reserve that she set carries over, even if nothing else does.
  claim result.club.reserve == club.reserve
  claim result.title == title and result.legs.is_empty()
  claim if keeps_club {
    result.club == club
  } else {
    result.club.aircraft.is_empty() and result.club.pilots.is_empty()
  }

  Tour { title, club: if keeps_club { club } else { Club { reserve: club.reserve } } }
}

// A file that was edited by hand may still mention someone who has gone.
pub fn new_pilot_id(tour: Tour) -> PilotId {
  // A new pilot replaces nobody, is in no pinned crew, and takes over nobody's flown legs.
  claim every pilot in tour.club.pilots { pilot.id != result }
  claim every leg in tour.legs {
    every pin in leg.pins { not pin.has(result) }
  }

  claim every leg in tour.legs {
    if leg.record is some(record) {
      every pilot in record.club.pilots { pilot.id != result }
    }
  }

  PilotId(unused(id => mentions_pilot(tour, PilotId(id))))
}

pub fn new_aircraft_id(tour: Tour) -> AircraftId {
  // A new aircraft replaces no other, and comes with no permissions, pins or flown legs.
  claim every aircraft in tour.club.aircraft { aircraft.id != result }
  claim every pilot in tour.club.pilots { not pilot.permitted.has(result) }
  claim every leg in tour.legs {
    every pin in leg.pins { pin.aircraft != result }
  }

  claim every leg in tour.legs {
    if leg.record is some(record) {
      every aircraft in record.club.aircraft { aircraft.id != result }
    }
  }

  AircraftId(unused(id => mentions_aircraft(tour, AircraftId(id))))
}

pub fn new_leg_id(tour: Tour) -> LegId {
  claim every leg in tour.legs { leg.id != result }

  LegId(unused(id => tour.legs.any(leg => leg.id == LegId(id))))
}

fn mentions_pilot(tour: Tour, id: PilotId) -> Bool {
  tour.club.has_pilot(id)
    or tour.legs.any(leg => leg.pins.any(pin => pin.has(id)))
    or tour.legs.any(leg => leg.record is some(it) and it.club.has_pilot(id))
}

fn mentions_aircraft(tour: Tour, id: AircraftId) -> Bool {
  tour.club.has_aircraft(id)
    or tour.club.pilots.any(pilot => pilot.permitted.has(id))
    or tour.legs.any(leg => leg.pins.any(pin => pin.aircraft == id))
    or tour.legs.any(leg => leg.record is some(it) and it.club.has_aircraft(id))
}

fn unused(is_used: fn(Int) -> Bool) -> Int {
  var id = 1
  while is_used(id) { id += 1 }

  id
}

// Each `put` replaces the item that has the same id, or else adds one.
pub fn put_pilot(edit tour: Tour, pilot: Pilot) {
  claim are_only_renamed(tour.legs, old tour.legs) and tour.club.reserve == old tour.club.reserve
  claim tour.club.aircraft == old tour.club.aircraft

  // The loads are worked out from the weight that she entered, and nobody else's changes.
  claim if (old tour.club.pilots).find_where(it => it.id == pilot.id) is some(place) {
    has_replaced(tour.club.pilots, old tour.club.pilots, place, pilot)
  } else {
    tour.club.pilots == old tour.club.pilots + [pilot]
  }

  match tour.club.pilots.find_where(other => other.id == pilot.id) {
    some(at) => tour.club.pilots[at] = pilot
    none => tour.club.pilots.push(pilot)
  }

  tour.legs = with_names_from(tour.club, tour.legs)
}

// Records take each new name as it's given, so that they have the latest if its owner is removed.
fn with_names_from(today: Club, legs: [Leg]) -> List<Leg> {
  claim are_only_renamed(result, legs)

  legs.map(leg => {
    record = leg.record else return leg
    Leg { ..leg, record: Record { ..record, club: renamed(record.club, today) } }
  })
}

fn renamed(club: Club, today: Club) -> Club {
  claim has_same_figures(result, club)

  Club {
    ..club,
    aircraft: club.aircraft.map(it => Aircraft {
      ..it,
      name: today.aircraft.first_where(other => other.id == it.id)?.name else it.name,
    }),
    pilots: club.pilots.map(it => Pilot { ..it, name: today.pilot(it.id)?.name else it.name }),
  }
}

// The legs are as they were, pins and all, apart from the names in their records.
spec fn are_only_renamed(legs: [Leg], before: [Leg]) -> Bool {
  legs.size == before.size and every at, leg in before {
    legs[at] == (Leg { ..leg, record: legs[at].record }) and match (legs[at].record, leg.record) {
      (none, none) => true
      (some(now), some(was)) => now.crews == was.crews
        and now.minutes == was.minutes
        and has_same_figures(now.club, was.club)
      else => false
    }
  }
}

spec fn has_same_figures(club: Club, before: Club) -> Bool {
  club.reserve == before.reserve
    and club.aircraft.size == before.aircraft.size
    and club.pilots.size == before.pilots.size
    and (every at, it in before.aircraft {
      club.aircraft[at] == (Aircraft { ..it, name: club.aircraft[at].name })
    })
    and every at, it in before.pilots {
      club.pilots[at] == (Pilot { ..it, name: club.pilots[at].name })
    }
}

spec fn has_replaced<T: Equal>(items: [T], before: [T], place: Int, item: T) -> Bool {
  items.size == before.size and every at, other in before {
    if at == place { items[at] == item } else { items[at] == other }
  }
}

// `flyers` are all the pilots who are permitted to fly it.
pub fn put_aircraft(edit tour: Tour, aircraft: Aircraft, flyers: [PilotId]) {
  claim are_only_renamed(tour.legs, old tour.legs) and tour.club.reserve == old tour.club.reserve
  claim permits_only(tour.club.pilots, old tour.club.pilots, aircraft.id, flyers)
  claim if (old tour.club.aircraft).find_where(it => it.id == aircraft.id) is some(place) {
    has_replaced(tour.club.aircraft, old tour.club.aircraft, place, aircraft)
  } else {
    tour.club.aircraft == old tour.club.aircraft + [aircraft]
  }

  match tour.club.aircraft.find_where(other => other.id == aircraft.id) {
    some(at) => tour.club.aircraft[at] = aircraft
    none => tour.club.aircraft.push(aircraft)
  }

  permit_only(edit tour, aircraft.id, flyers)
  tour.legs = with_names_from(tour.club, tour.legs)
}

// Just the flyers may fly this aircraft. Weights and all other permissions are as they were.
spec fn permits_only(
  pilots: [Pilot],
  before: [Pilot],
  aircraft: AircraftId,
  flyers: [PilotId],
) -> Bool {
  pilots.size == before.size and every at, pilot in before {
    pilots[at] == (Pilot { ..pilot, permitted: pilots[at].permitted }) and every id: AircraftId {
      pilots[at].permitted.has(id)
        == if id == aircraft { flyers.has(pilot.id) } else { pilot.permitted.has(id) }
    }
  }
}

fn permit_only(edit tour: Tour, aircraft: AircraftId, flyers: [PilotId]) {
  tour.club.pilots =
    tour.club.pilots.map(pilot => with_permission(pilot, aircraft, flyers.has(pilot.id)))
}

pub fn with_permission(pilot: Pilot, aircraft: AircraftId, is_permitted: Bool) -> Pilot {
  if pilot.permitted.has(aircraft) == is_permitted { return pilot }
  others = pilot.permitted.filter(id => id != aircraft)
  Pilot { ..pilot, permitted: if is_permitted { others + [aircraft] } else { others } }
}

// A leg that's replaced keeps its pins and its record, and if it's been flown, its distance too.
pub fn put_leg(edit tour: Tour, leg: Leg) {
  claim every at, before in old tour.legs { tour.legs[at].pins == before.pins }
  claim every at, before in old tour.legs { before.id == leg.id or tour.legs[at] == before }
  claim tour.club == old tour.club
  claim if (old tour.legs).find_where(it => it.id == leg.id) is some(place) {
    before = (old tour.legs)[place]
    distance = if before.is_flown() { before.distance } else { leg.distance }
    has_replaced(tour.legs, old tour.legs, place, Leg {
      ..leg,
      distance,
      pins: before.pins,
      record: before.record,
    })
  } else {
    tour.legs == old tour.legs + [leg]
  }

  match tour.legs.find_where(other => other.id == leg.id) {
    some(at) => {
      var saved = Leg { ..tour.legs[at], day: leg.day, from: leg.from, to: leg.to }
      if not saved.is_flown() { saved.distance = leg.distance }
      tour.legs[at] = saved
    }
    none => tour.legs.push(leg)
  }
}

pub fn remove_leg(edit tour: Tour, id: LegId) {
  claim tour.legs == old tour.legs.filter(leg => leg.id != id or leg.is_flown())
  claim tour.club == old tour.club

  tour.legs.retain(leg => leg.id != id or leg.is_flown())
}

// A crew that they were to fly is unpinned, and one that they were to ride with stays pinned.
pub fn remove_pilot(edit tour: Tour, id: PilotId) {
  claim tour.club.reserve == old tour.club.reserve and tour.club.aircraft == old tour.club.aircraft
  claim tour.club.pilots == old tour.club.pilots.filter(pilot => pilot.id != id)
  claim tour.legs.size == old tour.legs.size
  claim every at, before in old tour.legs {
    if before.is_flown() {
      tour.legs[at] == before
    } else {
      tour.legs[at] == (Leg { ..before, pins: tour.legs[at].pins })
        and lack_only(tour.legs[at].pins, before.pins.filter(pin => pin.pilot != id), id)
    }
  }

  tour.club.pilots.retain(pilot => pilot.id != id)
  for edit leg in tour.legs {
    if not leg.is_flown() { leg.pins = pruning.without_pilot(leg.pins, id) }
  }
}

pub fn remove_aircraft(edit tour: Tour, id: AircraftId) {
  claim tour.club.reserve == old tour.club.reserve
  claim tour.club.aircraft == old tour.club.aircraft.filter(aircraft => aircraft.id != id)
  claim tour.legs.size == old tour.legs.size
  claim every at, before in old tour.legs {
    if before.is_flown() {
      tour.legs[at] == before
    } else {
      tour.legs[at] == (Leg { ..before, pins: tour.legs[at].pins })
        and tour.legs[at].pins == before.pins.filter(pin => pin.aircraft != id)
    }
  }

  // Its id may be used again, and nobody is then permitted to fly the new aircraft by accident.
  claim permits_only(tour.club.pilots, old tour.club.pilots, id, [])

  tour.club.aircraft.retain(aircraft => aircraft.id != id)
  permit_only(edit tour, id, [])
  for edit leg in tour.legs {
    if not leg.is_flown() { leg.pins = pruning.without_aircraft(leg.pins, id) }
  }
}

pub fn is_shortcut(leg: Leg, to_stop: Miles, onward: Miles) -> Bool {
  to_stop + onward < leg.distance
}

// Splits a leg in two, unless it's been flown or the halves would be a shortcut. Its pinned crews
// stay together for both halves.
pub fn add_fuel_stop(edit tour: Tour, id: LegId, stop: Name, to_stop: Miles, onward: Miles) {
  // A stop never makes the tour shorter, which would leave some hop with too little fuel.
  spec before = old tour.legs
  claim tour.legs.sum(leg => Int(leg.distance)) >= before.sum(leg => Int(leg.distance))

  claim tour.club == old tour.club
  claim if before.find_where(leg => leg.id == id) is some(split)
      and not before[split].is_flown()
      and to_stop + onward >= before[split].distance {
    tour.legs.size == before.size + 1
      and tour.legs[..split] == before[..split]
      and tour.legs[split] == (Leg { ..before[split], to: stop, distance: to_stop })
      and tour.legs[split + 1]
        == (Leg { ..before[split], id: tour.legs[split + 1].id, from: stop, distance: onward })
      and tour.legs[split + 2..] == before[split + 1..]
  } else {
    tour.legs == before
  }

  at = tour.legs.find_where(leg => leg.id == id) else return
  if tour.legs[at].is_flown() or is_shortcut(tour.legs[at], to_stop, onward) { return }

  second = Leg { ..tour.legs[at], id: new_leg_id(tour), from: stop, distance: onward }
  tour.legs[at].to = stop
  tour.legs[at].distance = to_stop
  tour.legs.insert(at + 1, second)
}
