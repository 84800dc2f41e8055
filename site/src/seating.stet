// Finds crews for one leg, by putting it in the terms of packing.stet.
import ./fuel
import ./packing { Cabin, Group, Scales, includes, only }
import ./rules
import ./sheet { Seating }
import ./tour { Aircraft, Club, Crew, Leg, Pilot }

// Who flies each aircraft on one leg, as positions in the list of pilots.
pub type Lineup = List<Int>

pub fn scales_for(club: Club) -> Scales { Scales(club.pilots.map(pilot => Int(pilot.weight))) }

// A file that was edited by hand can pin what isn't on the tour, or put one person or aircraft in
// two crews. Cabins can't express that, so ask this before searching.
pub fn has_coherent_pins(club: Club, leg: Leg) -> Bool {
  pinned = club.aircraft.filter_map(aircraft => leg.pin_for(aircraft.id))
  people = pinned.flat_map(pin => pin.everyone())
  leg.pins.all(pin => pinned.has(pin))
    and club.pilots.count(pilot => people.has(pilot.id)) == people.size
}

pub fn cabins_for(club: Club, leg: Leg) -> List<Cabin> {
  club.aircraft.map(aircraft => cabin_for(club, leg, aircraft))
}

fn cabin_for(club: Club, leg: Leg, aircraft: Aircraft) -> Cabin {
  has_range = fuel.has_range(aircraft, leg.distance, club.reserve)
  room = if has_range { rules.room_for_crew(club, aircraft, leg.distance) } else { 0 }
  permitted = group_where(club, pilot => pilot.permitted.has(aircraft.id))

  // A pinned crew is aboard already, and has no seat left for anyone else.
  if leg.pin_for(aircraft.id) is some(pin) {
    return Cabin {
      seats: min(aircraft.seats, pin.everyone().size),
      room,
      may_fly: permitted & group_where(club, pilot => pilot.id == pin.pilot),
      aboard: group_where(club, pilot => pin.has(pilot.id)),
    }
  }

  pinned_elsewhere = group_where(club, pilot => leg.pins.any(pin => pin.has(pilot.id)))
  Cabin { seats: aircraft.seats, room, may_fly: permitted & ~pinned_elsewhere }
}

fn group_where(club: Club, belongs: fn(Pilot) -> Bool) -> Group {
  var group = 0
  for position, pilot in club.pilots {
    if belongs(pilot) { group = group | only(position) }
  }

  group
}

// The cabins with these pilots at their controls, which leaves just the passengers to place.
pub fn flown_by(cabins: [Cabin], lineup: [Int]) -> List<Cabin> {
  List.filled_by(cabins.size, at => {
    (cabin, pilot) = (cabins[at], only(lineup[at]))
    Cabin { ..cabin, may_fly: cabin.may_fly & pilot, aboard: cabin.aboard | pilot }
  })
}

// Seats everyone so that the tightest aircraft has as much load to spare as it can.
pub fn crews_for(club: Club, leg: Leg, cabins: [Cabin], scales: Scales) -> Seating {
  groups = try packing.pack_roomiest(cabins, scales)
  List.filled_by(groups.size, at => {
    if leg.pin_for(club.aircraft[at].id) is some(pin) { return pin }

    pilot = club.pilots[(groups[at] & cabins[at].may_fly).trailing_zeros()].id
    var crew = Crew { aircraft: club.aircraft[at].id, pilot }
    for position, person in club.pilots {
      if includes(groups[at], position) and person.id != pilot { crew.passengers.push(person.id) }
    }

    crew
  })
}

pub fn lineup_of(club: Club, crews: [Crew]) -> Lineup {
  crews.filter_map(
    crew => club.pilots.find_where(pilot => pilot.id == crew.pilot).map(at => Int(at))
  )
}
