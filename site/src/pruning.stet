// What's left of a leg's pins once pilots or aircraft have gone.
//
// A file that was edited by hand can pin a stranger, which keeps its leg open until she unpins
// them. A removal touches only what was removed, so it leaves the stranger there. Unmarking can't
// know who was removed while the leg was flown, so it drops all who aren't in the club.
import ./tour { AircraftId, Club, Crew, PilotId }

pub fn without_pilot(pins: [Crew], id: PilotId) -> List<Crew> {
  claim lack_only(result, pins.filter(pin => pin.pilot != id), id)

  pruned(pins, _ => true, person => person != id)
}

pub fn without_aircraft(pins: [Crew], id: AircraftId) -> List<Crew> {
  claim result == pins.filter(pin => pin.aircraft != id)

  pruned(pins, aircraft => aircraft != id, _ => true)
}

pub fn within_club(pins: [Crew], club: Club) -> List<Crew> {
  claim are_what_remains(result, pins, club)

  pruned(pins, aircraft => club.has_aircraft(aircraft), person => club.has_pilot(person))
}

// A pin goes with its aircraft or its pilot, and a passenger who has gone just leaves it.
fn pruned(
  pins: [Crew],
  aircraft_stays: fn(AircraftId) -> Bool,
  person_stays: fn(PilotId) -> Bool,
) -> List<Crew> {
  kept = pins.filter(pin => aircraft_stays(pin.aircraft) and person_stays(pin.pilot))
  kept.map(pin => Crew { ..pin, passengers: pin.passengers.filter(id => person_stays(id)) })
}

// They're the same crews as before, except that this passenger has left.
pub spec fn lack_only(pins: [Crew], before: [Crew], id: PilotId) -> Bool {
  pins.size == before.size and every at, pin in before {
    pins[at].aircraft == pin.aircraft
      and pins[at].pilot == pin.pilot
      and pins[at].passengers == pin.passengers.filter(person => person != id)
  }
}

// They're the crews whose aircraft and pilots are in the club, with just the passengers who are.
pub spec fn are_what_remains(pins: [Crew], before: [Crew], club: Club) -> Bool {
  kept = before.filter(
    pin => club.aircraft.any(it => it.id == pin.aircraft)
      and club.pilots.any(it => it.id == pin.pilot)
  )
  pins.size == kept.size and every at, pin in kept {
    pins[at].aircraft == pin.aircraft
      and pins[at].pilot == pin.pilot
      and pins[at].passengers == pin.passengers.filter(id => club.pilots.any(it => it.id == id))
  }
}
