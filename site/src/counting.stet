// The counting arguments that the sheet's proofs rest on. Nothing here is ever run.
import ./fuel
import ./sheet { Seating, Sheet, minutes_at, minutes_on_leg, total_minutes }
import ./tour { Club, Crew, Leg, PilotId }

spec fn is_member(club: Club, id: PilotId) -> Bool { club.pilots.any(pilot => pilot.id == id) }

spec fn aboard(crew: Crew) -> [PilotId] { [crew.pilot] + crew.passengers }

spec fn members_aboard(club: Club, crew: Crew) -> Int {
  aboard(crew).count(id => is_member(club, id))
}

// If each pilot has one seat, then a head count comes out right just when no stranger is aboard.
pub proof fn head_count_finds_strangers(club: Club, crews: [Crew]) {
  require every pilot in club.pilots {
    crews.sum(crew => ([crew.pilot] + crew.passengers).count(id => id == pilot.id)) == 1
  }

  claim (crews.sum(crew => 1 + crew.passengers.size) == club.pilots.size) == every crew in crews {
    every id in [crew.pilot] + crew.passengers {
      any pilot in club.pilots { pilot.id == id }
    }
  }

  prove every crew in crews {
    members_aboard(club, crew) == club.pilots.sum(pilot => aboard(crew).count(id => id == pilot.id))
  } by {
    counts_each_member_once(club, aboard(crew))
  }

  // Counting the members crew by crew gives the same number as counting them pilot by pilot.
  sum_by_rows_or_columns(
    club.pilots,
    crews,
    (pilot, crew) => aboard(crew).count(id => id == pilot.id),
    _ => 1,
    crew => members_aboard(club, crew),
  )

  if crews.sum(crew => 1 + crew.passengers.size) == club.pilots.size {
    prove every at, crew in crews { members_aboard(club, crew) == 1 + crew.passengers.size } by {
      // If this crew had a stranger, the others would need more members than they have people.
      sum_without(crews, at, it => members_aboard(club, it))
      sum_le(crews.without(at), it => members_aboard(club, it), it => 1 + it.passengers.size)
    }
  } else {
    prove not every crew in crews { members_aboard(club, crew) == 1 + crew.passengers.size }
  }
}

proof fn counts_each_member_once(club: Club, ids: [PilotId]) {
  claim club.pilots.sum(pilot => ids.count(id => id == pilot.id))
    == ids.count(id => is_member(club, id))

  sum_by_rows_or_columns(
    club.pilots,
    ids,
    (pilot, id) => if id == pilot.id { 1 } else { 0 },
    pilot => ids.count(id => id == pilot.id),
    id => if is_member(club, id) { 1 } else { 0 },
  )
}

// Someone who has one seat isn't at the controls of a second aircraft.
pub proof fn flies_only_one(club: Club, crews: [Crew], column: Size) {
  require column < crews.size and any pilot in club.pilots { pilot.id == crews[column].pilot }
  require every pilot in club.pilots {
    crews.sum(crew => ([crew.pilot] + crew.passengers).count(id => id == pilot.id)) == 1
  }

  claim every other, crew in crews { other == column or crew.pilot != crews[column].pilot }
}

// No two aircraft have the same id.
pub proof fn names_only_one(club: Club, column: Size) {
  require column < club.aircraft.size
  claim every other, aircraft in club.aircraft {
    other == column or aircraft.id != club.aircraft[column].id
  }
}

// Someone who flies just one aircraft gets just its minutes.
pub proof fn counts_a_single_flight(
  club: Club,
  leg: Leg,
  seating: Seating,
  person: PilotId,
  column: Size,
) {
  require column < club.aircraft.size
  require seating is some(crews) and every other, aircraft in club.aircraft {
    crews.any(crew => crew.aircraft == aircraft.id and crew.pilot == person) == (other == column)
  }

  claim minutes_on_leg(club, leg, seating, person)
    == fuel.minutes(club.aircraft[column], leg.distance)
}

// If just one leg's crews change, a pilot's total changes by as much as their minutes on it.
pub proof fn total_follows_one_leg(before: Sheet, after: Sheet, at: Size, person: PilotId) {
  require after.tour == before.tour
  require every other, seating in before.seatings {
    other == at or after.seatings[other] == seating
  }

  claim total_minutes(after, person) - minutes_at(after, at, person)
    == total_minutes(before, person) - minutes_at(before, at, person)

  if at < before.seatings.size {
    sum_differs_at(
      range_list(0, before.seatings.size),
      at,
      it => minutes_at(after, it, person),
      it => minutes_at(before, it, person),
    )
  }
}
