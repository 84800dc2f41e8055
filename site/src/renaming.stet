// Records take each new name as it's given, so that they have the latest if its owner is removed.
import ./tour { Aircraft, Club, Leg, Pilot, Record }

pub fn with_names_from(today: Club, legs: [Leg]) -> List<Leg> {
  claim are_only_renamed(result, legs)

  legs.map(leg => {
    record = leg.record else return leg
    Leg { ..leg, record: Record { ..record, club: renamed(record.club, today) } }
  })
}

fn renamed(club: Club, today: Club) -> Club {
  claim has_same_figures(result, club)

  Club {
    ..club,
    aircraft: club.aircraft.map(it => Aircraft {
      ..it,
      name: today.aircraft.first_where(other => other.id == it.id)?.name else it.name,
    }),
    pilots: club.pilots.map(it => Pilot { ..it, name: today.pilot(it.id)?.name else it.name }),
  }
}

// The legs are as they were, pins and all, apart from the names in their records.
pub spec fn are_only_renamed(legs: [Leg], before: [Leg]) -> Bool {
  legs.size == before.size and every at, leg in before {
    legs[at] == (Leg { ..leg, record: legs[at].record }) and match (legs[at].record, leg.record) {
      (none, none) => true
      (some(now), some(was)) => now.crews == was.crews
        and now.minutes == was.minutes
        and has_same_figures(now.club, was.club)
      else => false
    }
  }
}

spec fn has_same_figures(club: Club, before: Club) -> Bool {
  club.reserve == before.reserve
    and club.aircraft.size == before.aircraft.size
    and club.pilots.size == before.pilots.size
    and (every at, it in before.aircraft {
      club.aircraft[at] == (Aircraft { ..it, name: club.aircraft[at].name })
    })
    and every at, it in before.pilots {
      club.pilots[at] == (Pilot { ..it, name: club.pilots[at].name })
    }
}
