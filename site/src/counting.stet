// The counting arguments that the sheet's proofs rest on. Nothing here is ever run.
import ./fuel
import ./sheet { Seating, Sheet, minutes_at, minutes_on_leg, total_minutes }
import ./tour { Club, Crew, Leg, PilotId }

spec fn is_member(club: Club, id: PilotId) -> Bool { club.pilots.any(pilot => pilot.id == id) }

spec fn aboard(crew: Crew) -> [PilotId] { [crew.pilot] + crew.passengers }

spec fn members_aboard(club: Club, crew: Crew) -> Int {
  aboard(crew).count(id => is_member(club, id))
}

// If each pilot has one seat, then a head count comes out right just when no stranger is aboard.
pub proof fn head_count_finds_strangers(club: Club, crews: [Crew]) {
  require every pilot in club.pilots {
    crews.sum(crew => ([crew.pilot] + crew.passengers).count(id => id == pilot.id)) == 1
  }

  claim (crews.sum(crew => 1 + crew.passengers.size) == club.pilots.size) == every crew in crews {
    every id in [crew.pilot] + crew.passengers {
      any pilot in club.pilots { pilot.id == id }
    }
  }

  prove every crew in crews {
    members_aboard(club, crew) == club.pilots.sum(pilot => aboard(crew).count(id => id == pilot.id))
  } by {
    counts_each_member_once(club, aboard(crew))
  }

  sum_by_rows_or_columns(
    club.pilots,
    crews,
    (pilot, crew) => aboard(crew).count(id => id == pilot.id),
    _ => 1,
    crew => members_aboard(club, crew),
  )

  if crews.sum(crew => 1 + crew.passengers.size) == club.pilots.size {
    prove every at, crew in crews { members_aboard(club, crew) == 1 + crew.passengers.size } by {
      sum_without(crews, at, it => members_aboard(club, it))
      sum_without(crews, at, it => 1 + it.passengers.size)
      sum_le(crews.without(at), it => members_aboard(club, it), it => 1 + it.passengers.size)
    }
  } else {
    prove not every crew in crews { members_aboard(club, crew) == 1 + crew.passengers.size }
  }
}

proof fn counts_each_member_once(club: Club, ids: [PilotId]) {
  claim club.pilots.sum(pilot => ids.count(id => id == pilot.id))
    == ids.count(id => is_member(club, id))

  prove every id in ids {
    club.pilots.sum(pilot => if id == pilot.id { 1 } else { 0 })
      == if is_member(club, id) { 1 } else { 0 }
  } by {
    goes_to_one_pilot(club, id, 1)
  }

  sum_by_rows_or_columns(
    club.pilots,
    ids,
    (pilot, id) => if id == pilot.id { 1 } else { 0 },
    pilot => ids.count(id => id == pilot.id),
    id => if is_member(club, id) { 1 } else { 0 },
  )
}

// No two pilots have the same id.
proof fn goes_to_one_pilot(club: Club, id: PilotId, amount: Int) {
  claim club.pilots.sum(pilot => if id == pilot.id { amount } else { 0 })
    == if is_member(club, id) { amount } else { 0 }

  prove club.pilots.map(it => it.id).count(other => other == id) <= 1
  prove club.pilots.count(pilot => id == pilot.id) <= 1
}

// Someone who has one seat isn't at the controls of a second aircraft.
pub proof fn flies_only_one(club: Club, crews: [Crew], column: Size) {
  require column < crews.size and any pilot in club.pilots { pilot.id == crews[column].pilot }
  require every pilot in club.pilots {
    crews.sum(crew => ([crew.pilot] + crew.passengers).count(id => id == pilot.id)) == 1
  }

  claim every other, crew in crews { other == column or crew.pilot != crews[column].pilot }

  flyer = club.pilots.first_where(pilot => pilot.id == crews[column].pilot) else return
  sum_without(crews, column, crew => ([crew.pilot] + crew.passengers).count(id => id == flyer.id))
}

// No two aircraft have the same id.
pub proof fn names_only_one(club: Club, column: Size) {
  require column < club.aircraft.size
  claim every other, aircraft in club.aircraft {
    other == column or aircraft.id != club.aircraft[column].id
  }

  prove club.aircraft.map(it => it.id).count(id => id == club.aircraft[column].id) == 1
}

// Someone who flies just one aircraft gets just its minutes.
pub proof fn counts_a_single_flight(
  club: Club,
  leg: Leg,
  seating: Seating,
  person: PilotId,
  column: Size,
) {
  require column < club.aircraft.size
  require seating is some(crews) and every other, aircraft in club.aircraft {
    crews.any(crew => crew.aircraft == aircraft.id and crew.pilot == person) == (other == column)
  }

  claim minutes_on_leg(club, leg, seating, person)
    == fuel.minutes(club.aircraft[column], leg.distance)

  crews = seating else return
  sum_without(club.aircraft, column, aircraft => {
    flies = crews.any(crew => crew.aircraft == aircraft.id and crew.pilot == person)
    if flies { fuel.minutes(aircraft, leg.distance) } else { 0 }
  })
}

// If just one leg's crews change, a pilot's total changes by as much as their minutes on it.
pub proof fn total_follows_one_leg(before: Sheet, after: Sheet, at: Size, person: PilotId) {
  require after.tour == before.tour
  require every other, seating in before.seatings {
    other == at or after.seatings[other] == seating
  }

  claim total_minutes(after, person) - minutes_at(after, at, person)
    == total_minutes(before, person) - minutes_at(before, at, person)

  if at < before.seatings.size {
    sum_differs_at(
      range_list(0, before.seatings.size),
      at,
      it => minutes_at(after, it, person),
      it => minutes_at(before, it, person),
    )
  }
}
