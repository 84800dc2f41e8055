// The crew sheet. Only this file can write crews on it, so its claims hold whatever the page does.
import json { Json }
import ./counting
import ./fuel
import ./rules { has_sound_record, is_sound }
import ./tour { Club, Crew, Leg, LegId, PilotId, Record, Tour, differs_only_in_pins }

// The crews that are planned for one leg, in the order of the aircraft. Only a leg to come has any.
pub type Seating = List<Crew>?

// Where one leg stands. An open leg has no crews, and a flown leg's are in its record.
pub type Status = open | to_come(read List<Crew>) | flown(read Record)

// `seatings` is the part that deals and swaps can change, so a flown leg's is none, as an open
// leg's is. To tell them apart, ask `status_at`.
pub type Sheet { pub readonly tour: Tour, pub readonly seatings: List<Seating> }
  claim @seatings.size == @tour.legs.size
  claim every at in 0..@seatings.size {
    if @seatings[at] is some(crews) { can_seat(@tour.club, @tour.legs[at], crews) }
  }
  claim every leg in @tour.legs { has_sound_record(leg) }

pub Sheet is Json

// Takes each proposal that keeps the rules, and leaves the other legs open. So the planner can be
// as clever as it likes, and needs no proof of its own.
pub fn Sheet.new(take tour: Tour, proposals: [Seating]) -> Sheet {
  require proposals.size == tour.legs.size
  require tour.legs.all(leg => has_sound_record(leg))
  claim result.tour == tour
  claim every at, proposal in proposals {
    result.seatings[at] == vetted(tour.club, tour.legs[at], proposal)
  }

  seatings = List.filled_by(proposals.size, at => vetted(tour.club, tour.legs[at], proposals[at]))
  Sheet { tour, seatings }
}

fn vetted(club: Club, leg: Leg, proposal: Seating) -> Seating {
  crews = try proposal
  if can_seat(club, leg, crews) { crews } else { none }
}

fn can_seat(club: Club, leg: Leg, crews: [Crew]) -> Bool {
  not leg.is_flown() and is_sound(club, leg, crews)
}

// Changes the crews of one leg, unless it's been flown or that would break a rule.
pub fn Sheet.seat(edit self, at: Size, crews: List<Crew>) -> Bool {
  require at < @seatings.size
  claim result == (not @tour.legs[at].is_flown() and is_sound(@tour.club, @tour.legs[at], crews))
  claim @tour == old @tour
  claim every other, before in old @seatings {
    if result and other == at { @seatings[other] == crews } else { @seatings[other] == before }
  }

  if not can_seat(@tour.club, @tour.legs[at], crews) { return false }
  @seatings[at] = crews
  true
}

// Takes the crews of another sheet for the same tour, except where that has an open leg.
pub fn Sheet.adopt(edit self, other: Sheet) {
  proved require other.tour == @tour

  @seatings = List.filled_by(@seatings.size, at => {
    if other.seatings[at] is none { @seatings[at] } else { other.seatings[at] }
  })
}

// Pins a crew that's on the sheet.
pub fn Sheet.pin(edit self, at: Size, crew: Crew) {
  require at < @seatings.size
  claim @seatings == old @seatings
  claim if @seatings[at] is some(crews) and crews.has(crew) { @tour.legs[at].pins.has(crew) }
  claim differs_only_in_pins(@tour, old @tour, at)

  // The leg's other pins stay, and it gains no pin but this one.
  spec before = old @tour.legs[at].pins
  spec is_new = (old @seatings)[at] is some(crews) and crews.has(crew) and not before.has(crew)
  claim if is_new { @tour.legs[at].pins == before + [crew] } else { @tour.legs[at].pins == before }

  if @seatings[at] is some(crews) and crews.has(crew) and not @tour.legs[at].pins.has(crew) {
    // allow(slow-guard): a tour has only a few legs.
    @tour.legs[at].pins.push(crew)
  }
}

pub fn Sheet.unpin(edit self, at: Size, crew: Crew) {
  require at < @seatings.size
  claim @seatings == old @seatings
  claim @tour.legs[at].pins == old @tour.legs[at].pins.filter(pin => pin != crew)
  claim differs_only_in_pins(@tour, old @tour, at)

  // allow(slow-guard): a tour has only a few legs.
  @tour.legs[at].pins = @tour.legs[at].pins.filter(pin => pin != crew)
}

pub fn Sheet.status_at(self, at: Size) -> Status {
  require at < @seatings.size

  if @tour.legs[at].record is some(record) { return :flown(record) }
  if @seatings[at] is some(crews) { :to_come(crews) } else { :open }
}

pub fn Sheet.open_legs(self) -> Int { @tour.positions().count(at => @status_at(at) is :open) }

// The crews that flew a leg, or else those that are to fly it. It's none only if the leg is open.
pub fn Status.crews(self) -> List<Crew>? {
  match self {
    :open => none
    :to_come(crews) => crews
    :flown(record) => record.crews
  }
}

pub fn Sheet.crews_at(self, at: Size) -> List<Crew>? {
  require at < @seatings.size

  @status_at(at).crews()
}

// This is for comparing two sheets, on one of which a leg may be elsewhere or missing.
pub fn Sheet.crews_of(self, id: LegId) -> List<Crew>? { @crews_at(try @tour.position_of(id)) }

// A pilot's planned minutes at the controls on one leg, if it has these crews.
pub fn minutes_on_leg(club: Club, leg: Leg, seating: Seating, person: PilotId) -> Int {
  claim result >= 0

  crews = seating else return 0
  club.aircraft.sum(aircraft => {
    flies = crews.any(crew => crew.aircraft == aircraft.id and crew.pilot == person)
    if flies { fuel.minutes(aircraft, leg.distance) } else { 0 }
  })
}

// A pilot's minutes at the controls over the whole tour.
pub fn Sheet.minutes(self, person: PilotId) -> Int {
  claim result == total_minutes(self, person)

  @tour.minutes_flown(person) + @minutes_to_come(person)
}

pub fn Sheet.minutes_to_come(self, person: PilotId) -> Int {
  List
    .filled_by(
      @seatings.size,
      at => minutes_on_leg(@tour.club, @tour.legs[at], @seatings[at], person),
    )
    .sum()
}

pub spec fn total_minutes(sheet: Sheet, person: PilotId) -> Int {
  range_list(0, sheet.seatings.size).sum(at => minutes_at(sheet, at, person))
}

pub spec fn minutes_at(sheet: Sheet, at: Int, person: PilotId) -> Int {
  if not 0 <= at < sheet.seatings.size { return 0 }
  leg = sheet.tour.legs[at]
  if leg.is_flown() { return leg.minutes_flown(person) }
  minutes_on_leg(sheet.tour.club, leg, sheet.seatings[at], person)
}

// On a leg to come, whoever is at the controls earns that aircraft's planned time, once.
pub proof fn flying_earns_its_minutes(sheet: Sheet, at: Size, crews: List<Crew>, column: Size) {
  require at < sheet.seatings.size and sheet.seatings[at] == crews and column < crews.size

  spec fleet = sheet.tour.club.aircraft
  spec person = crews[column].pilot
  claim minutes_at(sheet, at, person) == fuel.minutes(fleet[column], sheet.tour.legs[at].distance)

  keeps_every_rule(sheet, at, crews)
  counting.flies_only_one(sheet.tour.club, crews, column)
  counting.names_only_one(sheet.tour.club, column)
  counting.counts_a_single_flight(
    sheet.tour.club,
    sheet.tour.legs[at],
    sheet.seatings[at],
    person,
    column,
  )
}

// On a flown leg, they earn the minutes that it really took.
pub proof fn flying_earned_its_real_minutes(sheet: Sheet, at: Size, record: Record, column: Size) {
  require at < sheet.seatings.size and sheet.tour.legs[at].record == record
  require column < record.crews.size
  claim minutes_at(sheet, at, record.crews[column].pilot) == record.minutes[column]

  keeps_every_rule(sheet, at, record.crews)
  counting.flies_only_one(record.club, record.crews, column)
}

// A passenger earns nothing, and nor does anyone on an open leg.
pub proof fn nothing_else_earns_minutes(sheet: Sheet, at: Size, person: PilotId) {
  require at < sheet.seatings.size
  require if sheet.crews_at(at) is some(crews) {
    every crew in crews { crew.pilot != person }
  }

  claim minutes_at(sheet, at, person) == 0
}

// What the type's claim comes to, in the organizer's terms, for any leg that isn't open. A flown
// leg answers to its own figures, and any other to today's.
pub proof fn keeps_every_rule(sheet: Sheet, at: Size, crews: List<Crew>) {
  require at < sheet.seatings.size and sheet.crews_at(at) == crews

  spec leg = sheet.tour.legs[at]
  spec club = if leg.record is some(record) { record.club } else { sheet.tour.club }

  // Everyone has exactly one seat, and everyone aboard is in the club, and so has been weighed.
  claim every pilot in club.pilots {
    crews.sum(crew => ([crew.pilot] + crew.passengers).count(id => id == pilot.id)) == 1
  }

  claim every crew in crews {
    every id in [crew.pilot] + crew.passengers {
      any pilot in club.pilots { pilot.id == id }
    }
  }

  // Each aircraft has one crew, which names it, and no more people than seats.
  claim crews.size == club.aircraft.size
  claim every i, aircraft in club.aircraft { crews[i].aircraft == aircraft.id }
  claim every i, aircraft in club.aircraft { 1 + crews[i].passengers.size <= aircraft.seats }

  // Every aircraft is flown by a pilot who's permitted to fly it.
  claim every i, aircraft in club.aircraft {
    any pilot in club.pilots {
      pilot.id == crews[i].pilot and pilot.permitted.has(aircraft.id)
    }
  }

  // Every aircraft can carry its crew, and the fuel for the leg and the whole reserve.
  claim every i, aircraft in club.aircraft {
    rules.keeps_reserve(club, aircraft, leg.distance, crews[i])
  }

  // A standard fill is no less than the page would have worked out, and all of it is carried.
  claim every i, aircraft in club.aircraft {
    if aircraft.standard_fill is some(fill) {
      fill >= fuel.needed(aircraft, leg.distance, club.reserve)
        and rules.crew_weight(club, crews[i]) * 100 + fill * 72 <= aircraft.allowance * 100
    }
  }

  // Every pinned crew is there, just as it was pinned.
  claim every pin in leg.pins { crews.has(pin) }

  prove is_sound(club, leg, crews)
  prove every pilot in club.pilots { rules.seats_taken(crews, pilot.id) == 1 }
  counting.head_count_finds_strangers(club, crews)
  prove every i, aircraft in club.aircraft {
    rules.keeps_reserve(club, aircraft, leg.distance, crews[i])
  } by {
    rules.faultless_keeps_reserve(club, aircraft, leg.distance, crews[i])
  }
}

// The other way around: crews that keep those rules are never refused.
pub proof fn accepts_what_keeps_the_rules(club: Club, leg: Leg, crews: List<Crew>) {
  require every pilot in club.pilots {
    crews.sum(crew => ([crew.pilot] + crew.passengers).count(id => id == pilot.id)) == 1
  }

  require every crew in crews {
    every id in [crew.pilot] + crew.passengers {
      any pilot in club.pilots { pilot.id == id }
    }
  }

  require crews.size == club.aircraft.size
  require every i, aircraft in club.aircraft {
    crews[i].aircraft == aircraft.id
      and 1 + crews[i].passengers.size <= aircraft.seats
      and rules.keeps_reserve(club, aircraft, leg.distance, crews[i])
      and any pilot in club.pilots {
        pilot.id == crews[i].pilot and pilot.permitted.has(aircraft.id)
      }
  }

  require every aircraft in club.aircraft {
    if aircraft.standard_fill is some(fill) {
      fill >= fuel.needed(aircraft, leg.distance, club.reserve)
    }
  }

  require every pin in leg.pins { crews.has(pin) }
  claim is_sound(club, leg, crews)

  counting.head_count_finds_strangers(club, crews)
  prove crews.sum(crew => 1 + crew.passengers.size) == club.pilots.size
  prove every i, aircraft in club.aircraft {
    rules.fault(club, aircraft, leg.distance, crews[i]) is none
  }

  prove every pilot in club.pilots { rules.seats_taken(crews, pilot.id) == 1 }
}
