// How the page words its figures and its reasons.
import unicode
import ./fuel
import ./obstacles { Obstacle }
import ./rules { Fault }
import ./shares
import ./sheet { Sheet }
import ./swaps { Effect, Swap }
import ./tour { Aircraft, Club, Crew, Leg, Liters, PilotId }

// Whatever gives figures to fly by has to say this too.
pub const warnings = "Times are for still air, with nothing added for taxi or climb. "
  + "Fuel is weighed as avgas, at 0.72 kg a liter, and each leg starts with just the fuel that's "
  + "shown. Wind, balance and runways aren't checked."

pub fn route(leg: Leg) -> Text { "{leg.from} to {leg.to}" }

// Only a pin in a file that was edited by hand can name someone who isn't in the club.
pub fn name(club: Club, person: PilotId) -> Text {
  club.pilot(person)?.name else "Someone who has left"
}

pub fn names(club: Club, people: [PilotId]) -> Text {
  listed(people.map(person => name(club, person)))
}

// Joins names as in "Ann, Bob and Cy".
pub fn listed(items: [Text]) -> Text {
  last = items.last() else return ""
  if items.size == 1 { last } else { "{items[..items.size - 1].join(", ")} and {last}" }
}

// Who this person is aboard with.
pub fn company(club: Club, crew: Crew, person: PilotId) -> Text {
  passengers = names(club, crew.passengers.filter(other => other != person))
  if crew.pilot == person {
    return if passengers.is_empty() { "Solo" } else { passengers }
  }

  flyer = "{name(club, crew.pilot)} at the controls"
  if passengers.is_empty() { flyer } else { "{flyer}, along with {passengers}" }
}

pub fn fault(club: Club, aircraft: Aircraft, crew: Crew, found: Fault) -> Text {
  match found {
    :not_permitted => "{name(club, crew.pilot)} isn't permitted to fly {aircraft.name}."
    :too_few_seats => "{aircraft.name} has only {aircraft.seats.with_noun("seat", "seats")}."
    :tank_too_small(liters) => "{aircraft.name} needs {liters} L more than its tanks hold."
    :fill_too_small(liters) => "{aircraft.name} needs {liters} L more than its standard fill."
    :overweight(kilograms) =>
      "{aircraft.name} would be {kilograms} kg too heavy with its fuel and reserve."
  }
}

pub fn obstacle(club: Club, leg: Leg, found: Obstacle) -> Text {
  pilots = club.pilots.size.with_noun("pilot", "pilots")
  match found {
    :too_few_pilots => "The tour has {club.aircraft.size} aircraft and only {pilots}."
    :too_few_seats => "The tour has {pilots} and only {club.seats().with_noun("seat", "seats")}."
    :nobody_permitted(aircraft) => "Nobody is permitted to fly {aircraft.name}."
    :too_few_permitted => "There aren't enough permitted pilots to fly every aircraft at once."
    :out_of_range(fleet) => fleet.filter_map(aircraft => shortfall(club, leg, aircraft)).join(" ")
    :too_heavy(kilograms) => "With fuel and reserve aboard, even the best seating leaves an aircraft {kilograms} kg too heavy."
    :incoherent_pins =>
      "A pilot or an aircraft is pinned twice, or is pinned but isn't on the tour."
    :faulty_pin(aircraft, crew, cause) =>
      "A pinned crew can't go: {fault(club, aircraft, crew, cause)}"
    :pins_in_the_way => "What's pinned leaves no way to seat and fly everyone else."
  }
}

// It's none if the aircraft has the range.
fn shortfall(club: Club, leg: Leg, aircraft: Aircraft) -> Text? {
  needed = fuel.needed(aircraft, leg.distance, club.reserve)
  needs = "{aircraft.name} needs {needed} L with the reserve"
  aboard = fuel.aboard(aircraft, leg.distance, club.reserve)
  match try fuel.shortage(aircraft, leg.distance, club.reserve) {
    :standard_fill(_) => "{needs}, and its standard fill is {aboard} L."
    :tanks(_) => {
      also = aircraft.standard_fill.map(fill => " Its standard fill is {fill} L.") else ""
      "{needs}, and its tanks hold {aircraft.tank} L.{also}"
    }
  }
}

pub fn fill_wanted(tank: Liters?) -> Text {
  most = if tank is some(usable) { "{usable}, the usable fuel" } else { "the usable fuel" }
  "The standard fill has to be blank, or a whole number from 1 to {most}."
}

pub fn day_and_distance(leg: Leg) -> Text {
  if leg.day.is_blank() { "{leg.distance} nm" } else { "{leg.day} · {leg.distance} nm" }
}

// It's none unless the leg was flown with a reserve that isn't today's.
pub fn own_reserve(today: Club, leg: Leg) -> Text? {
  reserve = (try leg.record).club.reserve
  if reserve == today.reserve { none } else { "Its reserve was {reserve} min." }
}

pub fn flown_and_to_come(sheet: Sheet, person: PilotId) -> Text {
  "{sheet.tour.minutes_flown(person)} flown, {sheet.minutes_to_come(person)} to come"
}

pub fn signed(number: Int) -> Text {
  if number < 0 { "−{-number}" } else { "+{number}" }
}

pub fn swap(club: Club, tried: Swap) -> Text {
  match tried.target {
    :person(other) => "swap {names(club, [tried.mover, other])}"
    :empty_seat(id) => {
      aircraft = club.aircraft.first_where(it => it.id == id)?.name else "an empty seat"
      "move {name(club, tried.mover)} to {aircraft}"
    }
  }
}

// The load is given even if something else stands in the way.
pub fn effect(club: Club, found: Effect) -> Text {
  Effect { aircraft, crew, spare_before, spare_after, .. } = found
  var said = List<Text>()
  if found.fault is some(cause) and cause is not :overweight(_) {
    said.push(fault(club, aircraft, crew, cause))
  }

  if spare_after < 0 {
    said.push(fault(club, aircraft, crew, :overweight(-spare_after)))
  } else if found.fault is not some(:too_few_seats) {
    said.push("{aircraft.name} can carry it, with {spare_after} kg to spare (now {spare_before}).")
  }

  if found.is_pinned {
    said.push(
      if found.fault is none {
        "Its crew is pinned, so unpin it first."
      } else {
        "Its crew is pinned."
      }
    )
  }

  said.join(" ")
}

pub fn is_same_name(taken: Str, typed: Text?) -> Bool {
  unicode.name_key(taken) == unicode.name_key((typed else return false).trim())
}

// How many legs have crews that they didn't have before.
fn recrewed(before: Sheet, after: Sheet) -> Int {
  after.tour.legs.count(
    leg => after.crews_of(leg.id) is some(crews) and before.crews_of(leg.id) != crews
  )
}

// The news of a change, and then a sentence for each thing that it did to the sheet.
pub fn outcome(news: Str, before: Sheet, after: Sheet) -> Text {
  pins_lost = before.tour.legs.sum(leg => leg.pins.size) - after.tour.legs.sum(leg => leg.pins.size)
  changed = recrewed(before, after)
  open = after.open_legs()

  var said: List<Text> = [news]
  if pins_lost > 0 {
    said.push("That took away {pins_lost.with_noun("pinned crew", "pinned crews")}.")
  }

  if changed > 0 {
    said.push("{changed.with_noun("leg has", "legs have")} new crews.")
  }

  if open > 0 { said.push("{open.with_noun("leg is", "legs are")} open.") }
  said.join(" ")
}

// She's waiting to hear whether the legs to come have changed, so this says so even if none has.
pub fn outcome_of_record(news: Str, before: Sheet, after: Sheet) -> Text {
  is_same = recrewed(before, after) == 0
  outcome(if is_same { "{news} No legs have new crews." } else { news }, before, after)
}

pub fn outcome_of_reshuffle(before: Sheet, after: Sheet) -> Text {
  if after == before { return "The reshuffle came out the same." }
  "Reshuffled. The gap is {shares.gap(after)} min, and was {shares.gap(before)}."
}
