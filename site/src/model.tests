// Random clubs, and a slow, obvious way to seat them that the real searches are compared with.
// It works from README.md, and uses nothing from rules.stet or fuel.stet, so as not to share a
// slip.
import random { Rng }
import ./sheet { Sheet }
import ./tour { Aircraft, AircraftId, Club, Crew, Leg, LegId, Pilot, PilotId, Tour }

// The figures are tight enough that a good share of legs can't be flown.
pub fn random_club(edit rng: Rng, aircraft_count: Size, pilot_count: Size) -> Club {
  aircraft = List.filled_by(aircraft_count, at => random_aircraft(edit rng, AircraftId(9 - at)))
  pilots = List.filled_by(pilot_count, at => random_pilot(edit rng, PilotId(50 - at), aircraft))
  Club { aircraft, pilots, reserve: rng.between(30, 60) }
}

// It's small enough that every sheet for a few legs can be listed.
pub fn random_small_club(edit rng: Rng) -> Club {
  random_club(edit rng, rng.between(2, 3), rng.between(4, 5))
}

pub fn random_aircraft(edit rng: Rng, id: AircraftId) -> Aircraft {
  Aircraft {
    id,
    name: "Aircraft {Int(id)}",
    seats: rng.between(2, 4),
    speed: rng.between(80, 140),
    hourly_burn: rng.between(18, 40),
    tank: rng.between(80, 200),
    allowance: rng.between(190, 380),
  }
}

// Most get a standard fill, which may be too little for a leg or too heavy for a crew.
pub fn add_fills(edit rng: Rng, edit club: Club) {
  for edit aircraft in club.aircraft {
    if rng.chance(0.7) {
      aircraft.standard_fill = rng.between(aircraft.tank / 3, aircraft.tank)
    }
  }
}

pub fn random_pilot(edit rng: Rng, id: PilotId, fleet: [Aircraft]) -> Pilot {
  Pilot {
    id,
    name: "Pilot {Int(id)}",
    weight: rng.between(55, 115),
    permitted: fleet.map(it => it.id).filter(_ => rng.chance(0.65)),
  }
}

// Half of these have a pinned crew, which was fine when the leg was shorter.
pub fn random_leg(edit rng: Rng, club: Club, id: Int) -> Leg {
  leg = Leg { id: LegId(id), from: "A", to: "B", distance: rng.between(30, 220) }
  if rng.chance(0.5) { return leg }

  crews = rng.choice(every_seating(club, Leg { ..leg, distance: 1 })) else return leg
  var pins = rng.sample(crews, 1)
  for edit pin in pins { rng.shuffle(edit pin.passengers) }

  Leg { ..leg, pins }
}

pub fn random_tour(edit rng: Rng, club: Club, leg_count: Size) -> Tour {
  legs = List.filled_by(leg_count, at => random_leg(edit rng, club, at))
  Tour { title: "Random", club, legs }
}

pub fn minutes(aircraft: Aircraft, leg: Leg) -> Int {
  rounded_up(leg.distance * 60, aircraft.speed)
}

pub fn needed(club: Club, aircraft: Aircraft, leg: Leg) -> Int {
  rounded_up((minutes(aircraft, leg) + club.reserve) * aircraft.hourly_burn, 60)
}

// What it takes off with.
pub fn liters(club: Club, aircraft: Aircraft, leg: Leg) -> Int {
  if aircraft.standard_fill is some(fill) { fill } else { needed(club, aircraft, leg) }
}

pub fn is_short_of_fuel(club: Club, aircraft: Aircraft, leg: Leg) -> Bool {
  not needed(club, aircraft, leg) <= liters(club, aircraft, leg) <= aircraft.tank
}

pub fn spare(club: Club, aircraft: Aircraft, leg: Leg, crew: Crew) -> Int {
  var left = aircraft.allowance - rounded_up(liters(club, aircraft, leg) * 72, 100)
  for it in club.pilots {
    if it.id == crew.pilot or crew.passengers.has(it.id) { left -= it.weight }
  }

  left
}

fn rounded_up(amount: Int, divisor: Int) -> Int { (amount + divisor - 1) / divisor }

// Every way that the leg could be flown.
pub fn every_seating(club: Club, leg: Leg) -> List<List<Crew>> {
  fit_for(club, leg, every_crewing(club))
}

// Those that can carry the leg's fuel, and have its pinned crews.
pub fn fit_for(club: Club, leg: Leg, crewings: [List<Crew>]) -> List<List<Crew>> {
  if club.aircraft.any(aircraft => is_short_of_fuel(club, aircraft, leg)) { return [] }

  var found = List<List<Crew>>()
  for crewing in crewings {
    if least_spare(club, leg, crewing) is some(least) and least < 0 { continue }
    crews = crewing.map(crew => in_pinned_order(leg, crew))
    if leg.pins.all(pin => crews.has(pin)) { found.push(crews) }
  }

  found
}

// Tries everyone in every aircraft, and everyone aboard at its controls. Seats and permissions
// count here, but weight and fuel don't.
pub fn every_crewing(club: Club) -> List<List<Crew>> {
  count = club.aircraft.size
  var found = List<List<Crew>>()
  for code in 0..Int(count).pow(club.pilots.size) {
    var aboard = List.filled(count, List<PilotId>())
    for at, pilot in club.pilots { aboard[code / Int(count).pow(at) % count].push(pilot.id) }

    found += every_choice_of_pilots(club, aboard)
  }

  found
}

// Only one order of passengers is tried, so for a pinned crew it has to be the pin's.
fn in_pinned_order(leg: Leg, crew: Crew) -> Crew {
  pin = leg.pins.first_where(it => it.aircraft == crew.aircraft) else return crew
  is_same = pin.pilot == crew.pilot
    and pin.passengers.size == crew.passengers.size
    and pin.passengers.all(id => crew.passengers.has(id))
  if is_same { pin } else { crew }
}

fn every_choice_of_pilots(club: Club, aboard: [List<PilotId>]) -> List<List<Crew>> {
  var choices: List<List<Crew>> = [[]]
  for at, people in aboard {
    aircraft = club.aircraft[at]
    if people.size > aircraft.seats { return [] }

    flyers =
      people.filter(id => club.pilots.any(it => it.id == id and it.permitted.has(aircraft.id)))
    crews = flyers.map(pilot => Crew {
      aircraft: aircraft.id,
      pilot,
      passengers: people.filter(id => id != pilot),
    })

    choices = choices.flat_map(earlier => crews.map(crew => earlier + [crew]))
  }

  choices
}

pub fn least_spare(club: Club, leg: Leg, crews: [Crew]) -> Int? {
  List.filled_by(crews.size, at => spare(club, club.aircraft[at], leg, crews[at])).min()
}

// Each pilot's minutes at the controls with these crews.
pub fn earnings(club: Club, leg: Leg, crews: [Crew]) -> List<Int> {
  club.pilots.map(pilot => match crews.find_where(crew => crew.pilot == pilot.id) {
    some(at) => minutes(club.aircraft[at], leg)
    none => 0
  })
}

// The real minutes that each of today's pilots has flown.
pub fn flown(tour: Tour) -> List<Int> {
  tour.club.pilots.map(pilot => {
    var sum = 0
    for record in tour.legs.filter_map(leg => leg.record) {
      for at, crew in record.crews {
        if crew.pilot == pilot.id { sum += record.minutes[at] }
      }
    }

    sum
  })
}

// Each pilot's minutes over the whole tour.
pub fn totals(sheet: Sheet) -> List<Int> {
  var sums = flown(sheet.tour)
  for at, leg in sheet.tour.legs {
    crews = sheet.seatings[at] else continue
    for pilot, earned in earnings(sheet.tour.club, leg, crews) { sums[pilot] += earned }
  }

  sums
}

// The less this is, the more even the sheet.
pub fn squares(sheet: Sheet) -> Int { totals(sheet).sum(total => total * total) }

// The tour with the crews of these legs pinned, so that a search has to work around them.
pub fn holding(sheet: Sheet, positions: [Int]) -> Tour {
  var tour = copy sheet.tour
  for at in positions {
    if sheet.seatings[at] is some(crews) { tour.legs[at].pins = crews }
  }

  tour
}

// The other legs in the unbroken run around this one that have its day, ignoring capitals.
pub fn rest_of_day(legs: [Leg], at: Int) -> List<Int> {
  days = legs.map(leg => leg.day.trim().lower_ascii())
  var found = List<Int>()
  for step in [-1, 1] {
    var other = at + step
    while days[at] != "" and 0 <= other < days.size and days[other] == days[at] {
      found.push(other)
      other += step
    }
  }

  found
}

// Tries every combination of lineups for the legs to come.
pub fn least_squares(tour: Tour) -> Int? {
  Tour { club, legs, .. } = tour
  var outcomes: List<List<Int>> = [flown(tour)]
  for leg in legs.filter(it => it.record is none) {
    gains = Set.of(every_seating(club, leg).map(crews => earnings(club, leg, crews)))

    if gains.size == 0 { continue }

    var next = List<List<Int>>()
    for gain in gains {
      next += outcomes.map(so_far => List.filled_by(gain.size, at => so_far[at] + gain[at]))
    }

    outcomes = next
  }

  outcomes.map(outcome => outcome.sum(total => total * total)).min()
}
