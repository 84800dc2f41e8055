// What the organizer enters: the club's aircraft and pilots, the legs, the crews she has pinned,
// and the records of the legs that have been flown.
import json { Json }
import unicode

// The search for a seating is exhaustive, and these limits keep it quick.
pub const max_pilots = 12
pub const max_aircraft = 5
pub const max_legs = 30

pub type AircraftId = distinct Int
pub type PilotId = distinct Int
pub type LegId = distinct Int

pub type Name = Text where not it.is_blank(), "Enter a name."
pub type Seats = Int where 1 <= it <= 6, "Enter a whole number from 1 to 6."
pub type Knots = Int where 30 <= it <= 400, "Enter a whole number from 30 to 400."
pub type Liters = Int where 1 <= it <= 1000, "Enter a whole number from 1 to 1,000."
pub type Allowance = Int where 1 <= it <= 2000, "Enter a whole number from 1 to 2,000."
pub type Weight = Int where 20 <= it <= 300, "Enter a whole number from 20 to 300."
pub type Miles = Int where 1 <= it <= 2000, "Enter a whole number from 1 to 2,000."
pub type Reserve = Int where 0 <= it <= 240, "Enter a whole number from 0 to 240."
pub type Minutes = Int where 1 <= it <= 4000, "Enter a whole number from 1 to 4,000."

pub data Aircraft {
  key id: AircraftId,
  name: Name,
  seats: Seats,
  speed: Knots,
  hourly_burn: Liters,
  tank: Liters,
  allowance: Allowance,           // The kilograms of people, bags and fuel that it may carry.
  standard_fill: Liters? = none,  // If it has one, it takes off with just that on every leg.
} where (standard_fill else tank) <= tank

// The weight is in kilograms, bag included. `permitted` has the ids of the aircraft they may fly.
pub data Pilot { key id: PilotId, name: Name, weight: Weight, permitted: List<AircraftId> }

// Who is in one aircraft on one leg. `pilot` is the one at the controls.
pub data Crew { key aircraft: AircraftId, pilot: PilotId, passengers: List<PilotId> = [] }

pub data Leg {
  key id: LegId,
  day: Text = "",
  from: Name,
  to: Name,
  distance: Miles,  // These are nautical miles.
  pins: List<Crew> = [],
  record: Record? = none,  // It has one once it's been flown.
}

// A flown leg has its own copy of the club, as that was when the leg was marked. The crews, and the
// minutes that they really took, are in the order of that club's aircraft.
pub data Record { club: Club, crews: List<Crew>, minutes: List<Minutes> }
  where minutes.size == crews.size

// The figures that are the same on every leg. The reserve is in minutes of flying.
pub data Club { aircraft: List<Aircraft> = [], pilots: List<Pilot> = [], reserve: Reserve = 45 }
  where aircraft.size <= max_aircraft
    and are_distinct(aircraft.map(it => it.id))
    and pilots.size <= max_pilots
    and are_distinct(pilots.map(it => it.id))

pub data Tour { title: Name, club: Club = Club {}, legs: List<Leg> = [] }
  where legs.size <= max_legs and are_distinct(legs.map(it => it.id))

pub Tour is Json

fn are_distinct<T: Equal + Copy>(ids: [T]) -> Bool {
  ids.all(id => ids.count(other => other == id) == 1)
}

pub fn Crew.everyone(self) -> List<PilotId> { [@pilot] + @passengers }

pub fn Crew.has(self, person: PilotId) -> Bool { @pilot == person or @passengers.has(person) }

pub fn Club.seats(self) -> Int { @aircraft.sum(aircraft => Int(aircraft.seats)) }

pub fn Leg.pin_for(self, aircraft: AircraftId) -> Crew? {
  @pins.first_where(pin => pin.aircraft == aircraft)
}

pub fn Leg.is_flown(self) -> Bool { @record is not none }

pub fn Tour.positions(self) -> List<Size> { List.filled_by(@legs.size, at => at) }

pub fn Tour.position_of(self, id: LegId) -> Size? { @legs.find_where(leg => leg.id == id) }

pub fn Tour.has_begun(self) -> Bool { @legs.any(leg => leg.is_flown()) }

// A day is an unbroken run of legs that name it, in any capitals. A leg with no day stands alone.
pub fn Tour.are_on_one_day(self, one: Size, other: Size) -> Bool {
  require one < @legs.size and other < @legs.size

  day = unicode.name_key(@legs[one].day)
  run = @legs[min(one, other)..max(one, other) + 1]
  one == other or (not day.is_empty() and run.all(leg => unicode.name_key(leg.day) == day))
}

// The figures that a leg goes by, which are today's unless it's been flown.
pub fn Tour.club_for(self, leg: Leg) -> Club {
  if leg.record is some(record) { record.club } else { @club }
}

// A pilot's real minutes at the controls on this leg, which are 0 until it's been flown.
pub fn Leg.minutes_flown(self, person: PilotId) -> Int {
  claim result >= 0

  record = @record else return 0
  column = record.crews.find_where(crew => crew.pilot == person) else return 0
  record.minutes[column]
}

pub fn Tour.minutes_flown(self, person: PilotId) -> Int {
  @legs.sum(leg => leg.minutes_flown(person))
}

pub fn Club.pilot(self, id: PilotId) -> Pilot? { @pilots.first_where(pilot => pilot.id == id) }

pub fn Club.has_pilot(self, id: PilotId) -> Bool { @pilots.any(pilot => pilot.id == id) }

pub fn Club.has_aircraft(self, id: AircraftId) -> Bool { @aircraft.any(it => it.id == id) }

// Everything is as it was, apart from the leg at this position.
pub spec fn differs_only_at(tour: Tour, before: Tour, at: Size) -> Bool {
  tour.title == before.title
    and tour.club == before.club
    and tour.legs.size == before.legs.size
    and every other, leg in before.legs { other == at or tour.legs[other] == leg }
}

// That leg is as it was too, apart from its pins.
pub spec fn differs_only_in_pins(tour: Tour, before: Tour, at: Size) -> Bool {
  differs_only_at(tour, before, at)
    and at < before.legs.size
    and tour.legs[at] == (Leg { ..before.legs[at], pins: tour.legs[at].pins })
}
