// Fills in the whole sheet.
import ./fuel
import ./packing { Scales }
import ./rules
import ./seating { Lineup, cabins_for, crews_for, flown_by, lineup_of }
import ./sharing { Stage }
import ./sheet { Seating, Sheet, minutes_on_leg }
import ./tour { Aircraft, Club, Leg, Pilot, Record, Tour, differs_only_at }

// Every revision has this seed, so that the same change to the same sheet gives the same crews.
const revision_seed = 0

// Fills in a sheet from nothing. Each seed gives its own.
pub fn deal(tour: Tour, seed: Int) -> Sheet {
  claim result.tour == tour

  no_crews: List<Seating> = List.filled(tour.legs.size, none)
  Sheet(copy tour, propose(tour, no_crews, seed: seed))
}

// Deals every crew that isn't pinned afresh.
pub fn reshuffle(edit sheet: Sheet, seed: Int) {
  // No pin is lost, and no record or figure changes, least of all the reserve.
  claim sheet.tour == old sheet.tour

  // A leg that was filled is still filled, and has all its pinned crews.
  claim every at, before in old sheet.seatings {
    before is none
      or (sheet.seatings[at] is some(crews)
        and every pin in sheet.tour.legs[at].pins { crews.has(pin) })
  }

  sheet.adopt(deal(sheet.tour, seed))
}

// Shares out the flying again after the figures have changed. The crews stay as they were, unless
// they no longer fit or there's a fairer way.
pub fn revise(earlier: Sheet, tour: Tour) -> Sheet {
  claim result.tour == tour

  seatings = tour.legs.map(leg => earlier.crews_of(leg.id))
  if figures_of(tour) == figures_of(earlier.tour) { return Sheet(copy tour, seatings) }
  Sheet(copy tour, propose(tour, seatings))
}

// Shares out the flying again after the leg at position `changed` was marked, corrected or
// unmarked. The other days' legs are evened out around that day's.
pub fn revise_around(earlier: Sheet, tour: Tour, changed: Size) -> Sheet {
  require changed < tour.legs.size == earlier.seatings.size
  claim result.tour == tour

  // The day's other legs may have been flown too, so nobody on them is moved.
  claim if differs_only_at(tour, earlier.tour, changed) {
    every at in 0..tour.legs.size {
      if at != changed
          and tour.are_on_one_day(changed, at)
          and earlier.crews_at(at) is some(crews) {
        result.crews_at(at) == crews
      }
    }
  }

  // An unmarked leg keeps the crews that flew it, if they keep today's rules.
  spec leg = tour.legs[changed]
  claim if not leg.is_flown() and earlier.tour.legs[changed].record is some(record) {
    if rules.is_sound(tour.club, leg, record.crews) { result.crews_at(changed) == record.crews }
  }

  if tour == earlier.tour { return earlier }

  seatings = tour.positions().map(at => in_fleet_order(tour.club, earlier.crews_at(at)))
  held = tour.positions().filter(
    at => tour.are_on_one_day(changed, at) and still_fits(tour.club, tour.legs[at], seatings[at])
  )
  Sheet(copy tour, propose(tour, seatings, held: held))
}

// A record in a file may have the aircraft in another order than today's.
fn in_fleet_order(club: Club, earlier: Seating) -> Seating {
  fleet = club.aircraft.map(aircraft => aircraft.id)
  crews = try earlier
  if crews.map(crew => crew.aircraft) == fleet { return crews }
  crews.sorted_by(crew => fleet.find(crew.aircraft) else fleet.size)
}

// Leaves out names, and the order of legs and of permissions, so that mending a typo doesn't undo a
// swap made by hand.
fn figures_of(tour: Tour) -> (Club, List<Leg>) {
  legs = tour.legs.map(leg => Leg {
    ..leg,
    day: "",
    from: "-",
    to: "-",
    record: leg.record.map(record => Record { ..record, club: nameless(record.club) }),
  })

  (nameless(tour.club), legs.sorted_by(leg => Int(leg.id)))
}

fn nameless(club: Club) -> Club {
  Club {
    aircraft: club.aircraft.map(aircraft => Aircraft { ..aircraft, name: "-" }),
    pilots: club.pilots.map(pilot => Pilot {
      ..pilot,
      name: "-",
      permitted: pilot.permitted.sorted_by(id => Int(id)),
    }),
    reserve: club.reserve,
  }
}

// Proposes crews for each leg, starting from its `earlier` ones. The legs at the positions in
// `held` aren't evened out, but their minutes count for the others.
fn propose(
  tour: Tour,
  earlier: [Seating],
  held: [Size] = [],
  seed: Int = revision_seed,
) -> List<Seating> {
  claim every at, leg in tour.legs {
    if held.has(at) and not leg.is_flown() and still_fits(tour.club, leg, earlier[at]) {
      result[at] == earlier[at]
    }
  }

  Tour { club, legs, .. } = tour
  scales = seating.scales_for(club)
  var seatings = List.filled_by(legs.size, at => any_seating(club, legs[at], earlier[at], scales))

  movable = tour.positions().filter(at => seatings[at] is not none and not held.has(at))
  stages = movable.map(at => stage_for(club, legs[at]))
  start = movable.filter_map(at => seatings[at].map(crews => lineup_of(club, crews)))
  settled = club.pilots.map(pilot => {
    tour.minutes_flown(pilot.id)
      + held.sum(at => minutes_on_leg(club, legs[at], seatings[at], pilot.id))
  })

  lineups = sharing.even_out(stages, scales, settled, start, seed)

  for stage, lineup in lineups {
    if lineup == start[stage] { continue }
    seatings[movable[stage]] =
      crews_for(club, legs[movable[stage]], flown_by(stages[stage].cabins, lineup), scales)
  }

  seatings
}

fn still_fits(club: Club, leg: Leg, earlier: Seating) -> Bool {
  earlier is some(crews) and rules.is_sound(club, leg, crews)
}

// Prefers the earlier crews, then their pilots with other passengers, and then anything that works.
fn any_seating(club: Club, leg: Leg, earlier: Seating, scales: Scales) -> Seating {
  if leg.is_flown() { return none }
  if still_fits(club, leg, earlier) { return earlier }
  if not seating.has_coherent_pins(club, leg) { return none }

  cabins = cabins_for(club, leg)
  if earlier is some(crews) {
    lineup = lineup_of(club, crews)
    if lineup.size == cabins.size
        and crews_for(club, leg, flown_by(cabins, lineup), scales) is some(reseated) {
      return reseated
    }
  }

  crews_for(club, leg, cabins, scales)
}

fn stage_for(club: Club, leg: Leg) -> Stage {
  minutes = club.aircraft.map(aircraft => fuel.minutes(aircraft, leg.distance))
  Stage { cabins: cabins_for(club, leg), minutes }
}
