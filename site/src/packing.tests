// The largest tours, on which a slow search would freeze the page. Each run does many tours, so
// that a search that takes seconds over one of them runs past Stet's limit on a test's steps.
// That's the same on any machine, and `set_time_limit` would lift it.
import ./edits { with_permission }
import ./fixtures { outward, tourer }
import ./obstacles
import ./planner
import ./tour { Aircraft, AircraftId, Club, Leg, LegId, Pilot, PilotId, Tour }
import ./tour { max_aircraft, max_legs, max_pilots }

// Anyone could sit anywhere, so there are as many seatings as there can be.
fn roomy_club() -> Club {
  aircraft = List.filled_by(max_aircraft, at => Aircraft {
    ..tourer,
    id: AircraftId(at),
    seats: 6,
    allowance: 600,
  })

  pilots = List.filled_by(max_pilots, at => Pilot {
    id: PilotId(at),
    name: "Pilot {at}",
    weight: 80 + at % 3,
    permitted: aircraft.map(it => it.id),
  })

  Club { aircraft, pilots }
}

// Does the work that the page does to deal and draw the longest tour, and counts its open legs.
fn open_legs(club: Club) -> Int {
  legs = List.filled_by(max_legs, at => Leg { ..outward, id: LegId(at), distance: 100 + 3 * at })
  dealt = planner.deal(Tour { title: "Grand tour", club, legs }, 0)
  for at, leg in legs {
    if dealt.seatings[at] is not none { continue }
    expect obstacles.obstacle(club, leg) is not none
    _ = obstacles.longest_possible(club, leg)
  }

  dealt.seatings.count(seating => seating is none)
}

test "a slip in the last aircraft's allowance is explained quickly" {
  var club = roomy_club()
  for allowance in 10..=100 by 10 {
    club.aircraft[4].allowance = allowance
    expect open_legs(club) == max_legs
  }
}

// What can make one aircraft, or one person, hard to find a crew for.
type Snag =
  | light
  | barely_enough
  | short_range
  | one_seat
  | unflyable
  | shared_pilot
  | heavy_pilot
  | heavy_pair

fn with_snag(snag: Snag, at: Size) -> Club {
  var club = roomy_club()
  (id, next) = (AircraftId(at), AircraftId((at + 1) % max_aircraft))
  match snag {
    :light => club.aircraft[at].allowance = 60
    :barely_enough => club.aircraft[at].allowance = 122
    :short_range => club.aircraft[at].tank = 40
    :one_seat => club.aircraft[at].seats = 1
    :unflyable => club.pilots = club.pilots.map(it => with_permission(it, id, false))
    :shared_pilot => for other in 1..max_pilots {
      club.pilots[other].permitted.retain(it => it != id and it != next)
    }
    :heavy_pilot | :heavy_pair => {
      club.aircraft = club.aircraft.map(it => Aircraft { ..it, allowance: 330 })
      club.pilots = club.pilots.map(it => Pilot { ..it, weight: it.weight - 25 })
      club.pilots[2 * at].weight = 300
      if snag == :heavy_pair {
        club.pilots[2 * at + 3].weight = 300
        club.aircraft[at].allowance = 600
      }
    }
  }

  club
}

// With 122 kg, the lightest pilot leaves 42 kg for fuel, which is enough for the 15 shortest legs.
table legs_opened_by(snag: Snag) -> Int {
  :one_seat      => 0
  :barely_enough => 15
  else           => max_legs
}

test "no snag makes the search slow, wherever it comes in the club's lists" {
  snag = Snag.all[each(0..Snag.all.size)]
  for at in 0..max_aircraft {
    expect open_legs(with_snag(snag, at)) == legs_opened_by(snag)
  }
}
