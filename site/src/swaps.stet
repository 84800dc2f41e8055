// Trying a swap on one leg, and making it.
import ./counting
import ./rules { Fault }
import ./sheet { Sheet, minutes_at, minutes_on_leg, total_minutes }
import ./tour { Aircraft, AircraftId, Club, Crew, Leg, PilotId }

pub type Target = person(PilotId) | empty_seat(AircraftId)

// `at` is the position of the leg.
pub data Swap { at: Size, mover: PilotId, target: Target }

// What a swap would do to one aircraft. `crew` is the one that it would have.
pub data Effect {
  aircraft: Aircraft,
  crew: Crew,
  spare_before: Int,
  spare_after: Int,
  fault: Fault?,
  is_pinned: Bool,
}

// The crews that the leg would have, whether or not they keep the rules.
fn Swap.crews(self, sheet: Sheet) -> List<Crew>? {
  crews = try try sheet.seatings.get(@at)
  match @target {
    :person(other) => crews.map(crew => exchanged(crew, @mover, other))
    :empty_seat(aircraft) => crews.map(crew => moved(crew, @mover, aircraft))
  }
}

fn exchanged(crew: Crew, one: PilotId, other: PilotId) -> Crew {
  Crew {
    aircraft: crew.aircraft,
    pilot: counterpart(crew.pilot, one, other),
    passengers: crew.passengers.map(person => counterpart(person, one, other)),
  }
}

fn counterpart(person: PilotId, one: PilotId, other: PilotId) -> PilotId {
  if person == one { other } else if person == other { one } else { person }
}

fn moved(crew: Crew, mover: PilotId, to: AircraftId) -> Crew {
  others = crew.passengers.filter(person => person != mover)
  Crew { ..crew, passengers: if crew.aircraft == to { others + [mover] } else { others } }
}

// Only a passenger can take an empty seat, since someone has to stay at the controls.
pub fn Swap.is_worth_trying(self, sheet: Sheet) -> Bool {
  crews = (sheet.seatings.get(@at) else none) else return false
  match @target {
    :person(other) => other != @mover
    :empty_seat(aircraft) =>
      crews.any(crew => crew.aircraft != aircraft and crew.passengers.has(@mover))
  }
}

pub fn Swap.is_allowed(self, sheet: Sheet) -> Bool {
  crews = @crews(sheet) else return false
  rules.is_sound(sheet.tour.club, sheet.tour.legs[@at], crews)
}

// The minutes at the controls that someone would gain, which are negative for a loss.
pub fn Swap.gain(self, sheet: Sheet, person: PilotId) -> Int {
  crews = @crews(sheet) else return 0
  (club, leg) = (sheet.tour.club, sheet.tour.legs[@at])
  minutes_on_leg(club, leg, crews, person) - minutes_on_leg(club, leg, sheet.seatings[@at], person)
}

// There's one for each aircraft whose crew would change.
pub fn Swap.effects(self, sheet: Sheet) -> List<Effect> {
  claim if @crews(sheet) is some(tried) and sheet.seatings[@at] is some(seated) {
    describe(result, sheet.tour.club, sheet.tour.legs[@at], seated, tried)
  }

  after = @crews(sheet) else return []
  before = sheet.seatings[@at] else return []
  (club, leg) = (sheet.tour.club, sheet.tour.legs[@at])

  var effects = List<Effect>()
  for column, aircraft in club.aircraft {
    if after[column] == before[column] { continue }
    effects.push(Effect {
      aircraft,
      crew: after[column],
      spare_before: rules.load_to_spare(club, aircraft, leg.distance, before[column]),
      spare_after: rules.load_to_spare(club, aircraft, leg.distance, after[column]),
      fault: rules.fault(club, aircraft, leg.distance, after[column]),
      is_pinned: leg.pins.has(before[column]),
    })
  }

  effects
}

// A swap does just what trying it showed.
pub fn Swap.make(self, edit sheet: Sheet) {
  claim sheet.tour == old sheet.tour
  claim if not @is_allowed(old sheet) { sheet.seatings == old sheet.seatings }
  claim every other, seating in old sheet.seatings {
    other == @at or sheet.seatings[other] == seating
  }

  claim if @is_allowed(old sheet) {
    every person: PilotId {
      minutes_at(sheet, @at, person)
        == minutes_at(old sheet, @at, person) + @gain(old sheet, person)
    }
  }

  claim if @is_allowed(old sheet) {
    every person: PilotId {
      total_minutes(sheet, person) == total_minutes(old sheet, person) + @gain(old sheet, person)
    }
  }

  claim if @is_allowed(old sheet) {
    (old sheet).seatings[@at] is some(before)
      and sheet.seatings[@at] is some(after)
      and match @target {
        :person(other) => have_changed_places(@mover, other, before, after)
        :empty_seat(aircraft) => has_moved_alone(@mover, aircraft, before, after)
      }
  }

  claim if @is_allowed(old sheet) {
    (old sheet).seatings[@at] is some(before)
      and sheet.seatings[@at] is some(after)
      and describe(@effects(old sheet), sheet.tour.club, sheet.tour.legs[@at], before, after)
  }

  if @crews(sheet) is some(crews) { _ = sheet.seat(@at, crews) }

  prove every person: PilotId {
    total_minutes(sheet, person) - minutes_at(sheet, @at, person)
      == total_minutes(old sheet, person) - minutes_at(old sheet, @at, person)
  } by {
    counting.total_follows_one_leg(old sheet, sheet, @at, person)
  }
}

// Each of the two has the other's very seat, and everyone else has the seat that they had.
spec fn have_changed_places(one: PilotId, other: PilotId, before: [Crew], after: [Crew]) -> Bool {
  after.size == before.size and every column, crew in before {
    follows(after[column].pilot, crew.pilot, one, other)
      and after[column].passengers.size == crew.passengers.size
      and every seat, person in crew.passengers {
        follows(after[column].passengers[seat], person, one, other)
      }
  }
}

spec fn follows(now: PilotId, was: PilotId, one: PilotId, other: PilotId) -> Bool {
  (was == one and now == other)
    or (was == other and now == one)
    or (was != one and was != other and now == was)
}

// The mover rides in that aircraft and no other, and nobody else has changed aircraft or role.
spec fn has_moved_alone(mover: PilotId, to: AircraftId, before: [Crew], after: [Crew]) -> Bool {
  after.size == before.size and every column, crew in before {
    after[column].pilot == crew.pilot
      and after[column].passengers.has(mover) == (crew.aircraft == to)
      and every person: PilotId {
        person == mover or after[column].passengers.has(person) == crew.passengers.has(person)
      }
  }
}

// Every aircraft whose crew changes has an effect, and each effect has that aircraft's real loads.
spec fn describe(effects: [Effect], club: Club, leg: Leg, before: [Crew], after: [Crew]) -> Bool {
  before.size == club.aircraft.size
    and after.size == club.aircraft.size
    and (every column, aircraft in club.aircraft {
      after[column] == before[column] or any effect in effects { effect.aircraft == aircraft }
    })
    and every effect in effects {
      any column in 0..club.aircraft.size {
        effect.aircraft == club.aircraft[column]
          and effect.crew == after[column]
          and effect.spare_before
            == rules.load_to_spare(club, club.aircraft[column], leg.distance, before[column])
          and effect.spare_after
            == rules.load_to_spare(club, club.aircraft[column], leg.distance, after[column])
          and effect.fault == rules.fault(club, club.aircraft[column], leg.distance, after[column])
      }
    }
}
