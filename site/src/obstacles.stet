// Works out why a leg is open.
import ./fuel
import ./packing
import ./rules { Fault }
import ./seating { cabins_for, has_coherent_pins, scales_for }
import ./tour { Aircraft, Club, Crew, Leg }

// With this many more kilograms of room, no crew is too heavy for any aircraft.
const ample_room = 10_000

pub type Obstacle =
  | too_few_pilots
  | too_few_seats
  | nobody_permitted(Aircraft)
  | too_few_permitted
  | out_of_range(List<Aircraft>)  // Their tanks or their standard fills are too small.
  | too_heavy(kilograms: Int)     // How far over the worst aircraft is, with the best seating.
  | incoherent_pins
  | faulty_pin(Aircraft, Crew, Fault)
  | pins_in_the_way

// Pins are blamed only if the leg could be flown without them. It's none if the leg can be flown.
pub fn obstacle(club: Club, leg: Leg) -> Obstacle? {
  // Once she has replaced those that are named, no other aircraft turns out to be short of range.
  claim if result is some(:out_of_range(named)) {
    not named.is_empty()
      and named == club.aircraft.filter(it => not fuel.has_range(it, leg.distance, club.reserve))
  }

  if can_be_flown(club, leg) { return none }

  unpinned = Leg { ..leg, pins: [] }
  if can_be_flown(club, unpinned) { blame_pins(club, leg) } else { blame_figures(club, unpinned) }
}

// The longest that this leg could be and still be flown, if its pins were taken off.
pub fn longest_possible(club: Club, leg: Leg) -> Int? {
  distances = List.filled_by(leg.distance, at => at + 1)
  longest =
    distances.partition_point(distance => can_be_flown(club, Leg { ..leg, distance, pins: [] }))
  if longest == 0 { none } else { longest }
}

fn can_be_flown(club: Club, leg: Leg) -> Bool {
  has_coherent_pins(club, leg) and packing.pack(cabins_for(club, leg), scales_for(club)) is not none
}

fn blame_pins(club: Club, leg: Leg) -> Obstacle {
  if not has_coherent_pins(club, leg) { return :incoherent_pins }

  for aircraft in club.aircraft {
    pin = leg.pin_for(aircraft.id) else continue
    if rules.fault(club, aircraft, leg.distance, pin) is some(fault) {
      return :faulty_pin(aircraft, pin, fault)
    }
  }

  :pins_in_the_way
}

fn blame_figures(club: Club, leg: Leg) -> Obstacle {
  if club.pilots.size < club.aircraft.size { return :too_few_pilots }
  if club.pilots.size > club.seats() { return :too_few_seats }

  short_of_range = club.aircraft.filter(it => not fuel.has_range(it, leg.distance, club.reserve))
  for aircraft in club.aircraft {
    if not club.pilots.any(pilot => pilot.permitted.has(aircraft.id)) {
      return :nobody_permitted(aircraft)
    }

    if short_of_range.has(aircraft) { return :out_of_range(short_of_range) }
  }

  // If there's no seating even when weight doesn't matter, only the permissions are left to blame.
  (cabins, scales) = (cabins_for(club, leg), scales_for(club))
  groups = packing.pack_roomiest(packing.with_more_room(cabins, ample_room), scales)
    else return :too_few_permitted
  spare = packing.least_spare(cabins, groups, scales) else panic("some aircraft is overweight")
  :too_heavy(-spare)
}
