// The largest tours, on which a slow search would freeze the page. Each run does many tours, so
// that a search that takes seconds over one of them runs past Stet's limit on a test's steps.
// That's the same on any machine, and `set_time_limit` would lift it.
import ./fixtures { outward, tourer }
import ./obstacles
import ./planner
import ./tour { Aircraft, AircraftId, Club, Leg, LegId, Pilot, PilotId, Tour }
import ./tour { max_aircraft, max_legs, max_pilots }

// Anyone could sit anywhere, so there are as many seatings as there can be.
fn roomy_club() -> Club {
  aircraft = List.filled_by(max_aircraft, at => Aircraft {
    ..tourer,
    id: AircraftId(at),
    seats: 6,
    allowance: 600,
  })

  pilots = List.filled_by(max_pilots, at => Pilot {
    id: PilotId(at),
    name: "Pilot {at}",
    weight: 80 + at % 3,
    permitted: aircraft.map(it => it.id),
  })

  Club { aircraft, pilots }
}

// Does the work that the page does to deal and draw the longest tour, and counts its open legs.
fn open_legs(club: Club) -> Int {
  legs = List.filled_by(max_legs, at => Leg { ..outward, id: LegId(at), distance: 100 + 3 * at })
  dealt = planner.deal(Tour { title: "Grand tour", club, legs }, 0)
  for at, leg in legs {
    if dealt.seatings[at] is not none { continue }
    expect obstacles.obstacle(club, leg) is not none
    _ = obstacles.longest_possible(club, leg)
  }

  dealt.seatings.count(seating => seating is none)
}

test "a slip in the last aircraft's allowance is explained quickly" {
  var club = roomy_club()
  for allowance in 10..=100 by 10 {
    club.aircraft[4].allowance = allowance
    expect open_legs(club) == max_legs
  }
}
