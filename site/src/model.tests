// Random clubs, and a slow, obvious way to seat them that the real searches are compared with.
import random { Rng }
import ./rules
import ./tour { Aircraft, AircraftId, Club, Crew, Leg, LegId, Pilot, PilotId }

// The figures are tight enough that a good share of legs can't be flown.
pub fn random_club(edit rng: Rng, aircraft_count: Size, pilot_count: Size) -> Club {
  aircraft = List.filled_by(aircraft_count, at => Aircraft {
    id: AircraftId(9 - at),
    name: "Aircraft {at}",
    seats: rng.between(2, 4),
    speed: rng.between(80, 140),
    hourly_burn: rng.between(18, 40),
    tank: rng.between(80, 200),
    allowance: rng.between(190, 380),
  })

  pilots = List.filled_by(pilot_count, at => Pilot {
    id: PilotId(50 - at),
    name: "Pilot {at}",
    weight: rng.between(55, 115),
    permitted: aircraft.map(it => it.id).filter(_ => rng.chance(0.65)),
  })

  Club { aircraft, pilots, reserve: rng.between(30, 60) }
}

// Half of these have a pinned crew, which was fine when the leg was shorter.
pub fn random_leg(edit rng: Rng, club: Club, id: Int) -> Leg {
  leg = Leg { id: LegId(id), from: "A", to: "B", distance: rng.between(30, 220) }
  if rng.chance(0.5) { return leg }

  crews = rng.choice(every_seating(club, Leg { ..leg, distance: 1 })) else return leg
  var pins = rng.sample(crews, 1)
  for edit pin in pins { rng.shuffle(edit pin.passengers) }

  Leg { ..leg, pins }
}

// Tries everyone in every aircraft, and everyone aboard at its controls.
pub fn every_seating(club: Club, leg: Leg) -> List<List<Crew>> {
  count = club.aircraft.size
  var found = List<List<Crew>>()
  for code in 0..Int(count).pow(club.pilots.size) {
    var aboard = List.filled(count, List<PilotId>())
    for at, pilot in club.pilots { aboard[code / Int(count).pow(at) % count].push(pilot.id) }

    for choice in every_choice_of_pilots(club, aboard) {
      crews = choice.map(crew => in_pinned_order(leg, crew))
      if rules.is_sound(club, leg, crews) { found.push(crews) }
    }
  }

  found
}

// Only one order of passengers is tried, so for a pinned crew it has to be the pin's.
fn in_pinned_order(leg: Leg, crew: Crew) -> Crew {
  pin = leg.pin_for(crew.aircraft) else return crew
  is_same = pin.pilot == crew.pilot
    and pin.passengers.size == crew.passengers.size
    and pin.passengers.all(id => crew.passengers.has(id))
  if is_same { pin } else { crew }
}

fn every_choice_of_pilots(club: Club, aboard: [List<PilotId>]) -> List<List<Crew>> {
  var choices: List<List<Crew>> = [[]]
  for at, people in aboard {
    crews = people.map(pilot => Crew {
      aircraft: club.aircraft[at].id,
      pilot,
      passengers: people.filter(id => id != pilot),
    })

    choices = choices.flat_map(earlier => crews.map(crew => earlier + [crew]))
  }

  choices
}

pub fn least_spare(club: Club, leg: Leg, crews: [Crew]) -> Int? {
  List
    .filled_by(
      crews.size,
      at => rules.load_to_spare(club, club.aircraft[at], leg.distance, crews[at]),
    )
    .min()
}
