// The sheet from each pilot's side: where they sit on each leg, and how much flying that makes.
import ./sheet { Sheet, minutes_at, minutes_on_leg, total_minutes }
import ./tour { Aircraft, Crew, Leg, Pilot, PilotId, Tour }

// One pilot's seat on one leg. `column` is the aircraft's position there. The minutes are the real
// ones if it's been flown, and a passenger has 0.
pub data Stint {
  key leg_number: Int,
  leg: Leg,
  column: Int,
  aircraft: Aircraft,
  crew: Crew,
  minutes: Int,
}

// Open legs are left out, and so are any that were flown before they joined or come after they
// left.
pub fn stints(sheet: Sheet, person: PilotId) -> List<Stint> {
  // The blocks in a pilot's bar, and the rows on their card, add up to their total.
  claim result.sum(stint => stint.minutes) == total_minutes(sheet, person)
  claim every stint in result {
    stint.minutes == minutes_at(sheet, stint.leg_number - 1, person)
  }

  // Each row of their card names the leg, the aircraft and the crew that the sheet has them in.
  claim every stint in result { is_on_sheet(stint, sheet) and stint.crew.has(person) }

  var found = List<Stint>()
  for at, leg in sheet.tour.legs {
    invariant found.sum(stint => stint.minutes)
      == range_list(0, at).sum(it => minutes_at(sheet, it, person))

    crews = sheet.crews_at(at) else continue
    column = crews.find_where(crew => crew.has(person)) else continue
    club = sheet.tour.club_for(leg)
    found.push(Stint {
      leg_number: at + 1,
      leg,
      column,
      aircraft: club.aircraft[column],
      crew: crews[column],
      minutes: if leg.is_flown() {
        leg.minutes_flown(person)
      } else {
        minutes_on_leg(club, leg, sheet.seatings[at], person)
      },
    })
  }

  found
}

spec fn is_on_sheet(stint: Stint, sheet: Sheet) -> Bool {
  at = stint.leg_number - 1
  0 <= at < sheet.tour.legs.size
    and stint.leg == sheet.tour.legs[at]
    and sheet.tour.club_for(stint.leg).aircraft.get(stint.column) == stint.aircraft
    and sheet.crews_at(at) is some(crews)
    and crews.get(stint.column) == stint.crew
}

// Those who have been removed from the tour, but still have a seat on a flown leg.
pub fn departed(tour: Tour) -> List<Pilot> {
  claim every id: PilotId {
    result.any(pilot => pilot.id == id)
      == (not tour.club.has_pilot(id)
        and any leg in tour.legs { leg.record is some(record) and record.club.has_pilot(id) })
  }

  var found = List<Pilot>()
  for leg in tour.legs {
    record = leg.record else continue
    found += record.club.pilots.filter(
      pilot => not tour.club.has_pilot(pilot.id) and not found.any(other => other.id == pilot.id)
    )
  }

  found
}

// The minutes between whoever flies the most and whoever flies the least.
pub fn gap(sheet: Sheet) -> Int {
  spec totals = shares_of(sheet)
  claim every one in totals {
    every other in totals { one - other <= result }
  }

  claim if totals.is_empty() {
    result == 0
  } else {
    any one in totals { totals.has(one - result) }
  }

  minutes = flyers_minutes(sheet)
  (minutes.max() else 0) - (minutes.min() else 0)
}

// What each would fly if the minutes could be cut up freely, to the nearest minute.
pub fn even_share(sheet: Sheet) -> Int {
  spec totals = shares_of(sheet)
  claim -totals.size <= 2 * (result * totals.size - totals.sum()) <= totals.size

  minutes = flyers_minutes(sheet)
  if minutes.is_empty() { 0 } else { (minutes.sum() + minutes.size / 2) / minutes.size }
}

// Someone who isn't permitted to fly anything on the tour is along for the ride, and has no share.
// Nor has anyone who has left.
spec fn shares_of(sheet: Sheet) -> [Int] {
  flyers = sheet.tour.club.pilots.filter(
    pilot => sheet.tour.club.aircraft.any(aircraft => pilot.permitted.has(aircraft.id))
  )
  flyers.map(pilot => total_minutes(sheet, pilot.id))
}

fn flyers_minutes(sheet: Sheet) -> List<Int> {
  claim result == shares_of(sheet)
  claim every minutes in result { minutes >= 0 }

  club = sheet.tour.club
  flyers = club.pilots.filter(pilot => club.aircraft.any(it => pilot.permitted.has(it.id)))
  flyers.map(pilot => sheet.minutes(pilot.id))
}
