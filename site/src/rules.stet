// The rules that the crews of one leg have to keep.
import ./fuel
import ./tour { Aircraft, AircraftId, Club, Crew, Leg, Miles, PilotId }

// Why one aircraft can't go with a crew.
pub type Fault =
  | not_permitted
  | too_few_seats
  | tank_too_small(liters_short: Int)
  | fill_too_small(liters_short: Int)
  | overweight(kilograms: Int)

pub fn may_fly(club: Club, person: PilotId, aircraft: AircraftId) -> Bool {
  club.pilots.any(pilot => pilot.id == person and pilot.permitted.has(aircraft))
}

pub fn crew_weight(club: Club, crew: Crew) -> Int {
  club.pilots.sum(pilot => if crew.has(pilot.id) { pilot.weight } else { 0 })
}

// The kilograms that are left for people, once all the fuel that it takes off with is aboard.
pub fn room_for_crew(club: Club, aircraft: Aircraft, distance: Miles) -> Int {
  aircraft.allowance - fuel.weight(fuel.aboard(aircraft, distance, club.reserve))
}

// The kilograms that are left with the crew aboard too. It's negative if that's too heavy.
pub fn load_to_spare(club: Club, aircraft: Aircraft, distance: Miles, crew: Crew) -> Int {
  // It's the exact figure rounded down, so it never promises room that isn't there.
  claim result * 1000 <= grams_to_spare(club, aircraft, distance, crew) < (result + 1) * 1000

  room_for_crew(club, aircraft, distance) - crew_weight(club, crew)
}

spec fn grams_to_spare(club: Club, aircraft: Aircraft, distance: Miles, crew: Crew) -> Int {
  (aircraft.allowance - kilograms_aboard(club, crew)) * 1000
    - fuel.aboard(aircraft, distance, club.reserve) * 720
}

spec fn kilograms_aboard(club: Club, crew: Crew) -> Int {
  club.pilots.sum(it => if it.id == crew.pilot or crew.passengers.has(it.id) {
    it.weight
  } else {
    0
  })
}

pub fn fault(club: Club, aircraft: Aircraft, distance: Miles, crew: Crew) -> Fault? {
  // What a fault says is true, figure and all.
  claim if result is some(:not_permitted) {
    every pilot in club.pilots {
      pilot.id != crew.pilot or not pilot.permitted.has(aircraft.id)
    }
  }

  claim if result is some(:too_few_seats) { 1 + crew.passengers.size > aircraft.seats }
  claim if result is some(:tank_too_small(short)) {
    short > 0 and aircraft.tank + short == fuel.needed(aircraft, distance, club.reserve)
  }

  claim if result is some(:fill_too_small(short)) {
    short > 0
      and aircraft.standard_fill is some(fill)
      and fill + short == fuel.needed(aircraft, distance, club.reserve)
  }

  claim if result is some(:overweight(over)) {
    over > 0 and (over - 1) * 1000 < -grams_to_spare(club, aircraft, distance, crew) <= over * 1000
  }

  if not may_fly(club, crew.pilot, aircraft.id) { return :not_permitted }
  if crew.passengers.size >= aircraft.seats { return :too_few_seats }
  if fuel.shortage(aircraft, distance, club.reserve) is some(shortage) {
    return match shortage {
      :tanks(liters) => :tank_too_small(liters)
      :standard_fill(liters) => :fill_too_small(liters)
    }
  }

  spare = load_to_spare(club, aircraft, distance, crew)
  if spare < 0 { :overweight(-spare) } else { none }
}

pub fn seats_taken(crews: [Crew], person: PilotId) -> Int {
  crews.sum(crew => crew.everyone().count(other => other == person))
}

// Whether these crews, which are in the order of the club's aircraft, may go on the sheet.
pub fn is_sound(club: Club, leg: Leg, crews: [Crew]) -> Bool {
  is_safe(club, leg.distance, crews) and leg.pins.all(pin => crews.has(pin))
}

// A flown leg's plan has to keep the same rules, under its own figures. Real minutes have no rule.
pub fn has_sound_record(leg: Leg) -> Bool {
  record = leg.record else return true
  is_sound(record.club, leg, record.crews)
}

pub fn is_safe(club: Club, distance: Miles, crews: [Crew]) -> Bool {
  can_all_go(club, distance, crews) and seats_everyone_once(club, crews)
}

fn seats_everyone_once(club: Club, crews: [Crew]) -> Bool {
  club.pilots.all(pilot => seats_taken(crews, pilot.id) == 1)
    and crews.sum(crew => 1 + crew.passengers.size) == club.pilots.size
}

fn can_all_go(club: Club, distance: Miles, crews: [Crew]) -> Bool {
  claim result
    == (crews.size == club.aircraft.size and every at, aircraft in club.aircraft {
      crews[at].aircraft == aircraft.id and fault(club, aircraft, distance, crews[at]) is none
    })

  if crews.size != club.aircraft.size { return false }
  for at, aircraft in club.aircraft {
    if crews[at].aircraft != aircraft.id { return false }
    if fault(club, aircraft, distance, crews[at]) is not none { return false }
  }

  true
}

// The harm that must never happen is that an aircraft sets off too heavy, or lands with less than
// the reserve. This says so of the liters on the sheet, in exact figures with no rounding.
pub spec fn keeps_reserve(club: Club, aircraft: Aircraft, distance: Miles, crew: Crew) -> Bool {
  liters = fuel.aboard(aircraft, distance, club.reserve)

  // The hours in the tank, liters / burn, are at least distance / speed + reserve / 60.
  liters * aircraft.speed * 60
      >= aircraft.hourly_burn * (distance * 60 + club.reserve * aircraft.speed)
    and liters <= aircraft.tank
    and kilograms_aboard(club, crew) * 100 + liters * 72 <= aircraft.allowance * 100
}

pub proof fn faultless_keeps_reserve(club: Club, aircraft: Aircraft, distance: Miles, crew: Crew) {
  require fault(club, aircraft, distance, crew) is none
  claim keeps_reserve(club, aircraft, distance, crew)
}
