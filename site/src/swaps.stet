// Trying a swap on one leg, and making it.
import ./rules { Fault }
import ./sheet { Sheet, minutes_at, minutes_on_leg }
import ./tour { Aircraft, AircraftId, Crew, PilotId }

pub type Target = person(PilotId) | empty_seat(AircraftId)

// `at` is the position of the leg.
pub data Swap { at: Size, mover: PilotId, target: Target }

// What a swap would do to one aircraft. `crew` is the one that it would have.
pub data Effect {
  aircraft: Aircraft,
  crew: Crew,
  spare_before: Int,
  spare_after: Int,
  fault: Fault?,
  is_pinned: Bool,
}

// The crews that the leg would have, whether or not they keep the rules.
fn Swap.crews(self, sheet: Sheet) -> List<Crew>? {
  crews = try try sheet.seatings.get(@at)
  match @target {
    :person(other) => crews.map(crew => exchanged(crew, @mover, other))
    :empty_seat(aircraft) => crews.map(crew => moved(crew, @mover, aircraft))
  }
}

fn exchanged(crew: Crew, one: PilotId, other: PilotId) -> Crew {
  Crew {
    aircraft: crew.aircraft,
    pilot: counterpart(crew.pilot, one, other),
    passengers: crew.passengers.map(person => counterpart(person, one, other)),
  }
}

fn counterpart(person: PilotId, one: PilotId, other: PilotId) -> PilotId {
  if person == one { other } else if person == other { one } else { person }
}

fn moved(crew: Crew, mover: PilotId, to: AircraftId) -> Crew {
  others = crew.passengers.filter(person => person != mover)
  Crew { ..crew, passengers: if crew.aircraft == to { others + [mover] } else { others } }
}

// Only a passenger can take an empty seat, since someone has to stay at the controls.
pub fn Swap.is_worth_trying(self, sheet: Sheet) -> Bool {
  crews = (sheet.seatings.get(@at) else none) else return false
  match @target {
    :person(other) => other != @mover
    :empty_seat(aircraft) =>
      crews.any(crew => crew.aircraft != aircraft and crew.passengers.has(@mover))
  }
}

pub fn Swap.is_allowed(self, sheet: Sheet) -> Bool {
  crews = @crews(sheet) else return false
  rules.is_sound(sheet.tour.club, sheet.tour.legs[@at], crews)
}

// The minutes at the controls that someone would gain, which are negative for a loss.
pub fn Swap.gain(self, sheet: Sheet, person: PilotId) -> Int {
  crews = @crews(sheet) else return 0
  (club, leg) = (sheet.tour.club, sheet.tour.legs[@at])
  minutes_on_leg(club, leg, crews, person) - minutes_on_leg(club, leg, sheet.seatings[@at], person)
}

// There's one for each aircraft whose crew would change.
pub fn Swap.effects(self, sheet: Sheet) -> List<Effect> {
  after = @crews(sheet) else return []
  before = sheet.seatings[@at] else return []
  (club, leg) = (sheet.tour.club, sheet.tour.legs[@at])

  var effects = List<Effect>()
  for column, aircraft in club.aircraft {
    if after[column] == before[column] { continue }
    effects.push(Effect {
      aircraft,
      crew: after[column],
      spare_before: rules.load_to_spare(club, aircraft, leg.distance, before[column]),
      spare_after: rules.load_to_spare(club, aircraft, leg.distance, after[column]),
      fault: rules.fault(club, aircraft, leg.distance, after[column]),
      is_pinned: leg.pins.has(before[column]),
    })
  }

  effects
}

// A swap does just what trying it showed.
pub fn Swap.make(self, edit sheet: Sheet) {
  claim sheet.tour == old sheet.tour
  claim if not @is_allowed(old sheet) { sheet.seatings == old sheet.seatings }
  claim every other, seating in old sheet.seatings {
    other == @at or sheet.seatings[other] == seating
  }

  claim if @is_allowed(old sheet) {
    every person: PilotId {
      minutes_at(sheet, @at, person)
        == minutes_at(old sheet, @at, person) + @gain(old sheet, person)
    }
  }

  if @crews(sheet) is some(crews) { _ = sheet.seat(@at, crews) }
}
