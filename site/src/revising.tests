// Makes random runs of the changes that the page offers, and compares each sheet with brute force.
import json
import random { Rng }
import ./edits
import ./fixtures { weekend }
import ./ids
import ./model
import ./planner { deal, reshuffle, revise, revise_around }
import ./records
import ./sheet { Sheet }
import ./swaps { Swap }
import ./tour { Club, Crew, Leg, LegId, Minutes, Record, Tour }

type Change =
  | add_pilot
  | edit_pilot
  | remove_pilot
  | add_aircraft
  | edit_aircraft
  | remove_aircraft
  | add_leg
  | edit_leg
  | remove_leg
  | add_fuel_stop
  | set_reserve
  | nudge_pilot
  | nudge_aircraft
  | change_pins

// A tour is kept small enough for brute force, and may be emptied altogether.
fn make(change: Change, edit rng: Rng, edit tour: Tour) {
  pilot = rng.choice(tour.club.pilots)?.id
  aircraft = rng.choice(tour.club.aircraft)?.id
  leg = rng.choice(tour.legs)?.id

  match change {
    :add_pilot | :edit_pilot => {
      is_new = change == :add_pilot and tour.club.pilots.size < 5
      id = if is_new { ids.new_pilot_id(tour) } else { pilot else return }
      edits.put_pilot(edit tour, model.random_pilot(edit rng, id, tour.club.aircraft))
    }
    :add_aircraft | :edit_aircraft => {
      is_new = change == :add_aircraft and tour.club.aircraft.size < 3
      id = if is_new { ids.new_aircraft_id(tour) } else { aircraft else return }
      flyers = tour.club.pilots.map(it => it.id).filter(_ => rng.chance(0.7))
      edits.put_aircraft(edit tour, model.random_aircraft(edit rng, id), flyers)
    }
    :add_leg | :edit_leg => {
      is_new = change == :add_leg and tour.legs.size < 3
      id = if is_new { ids.new_leg_id(tour) } else { leg else return }
      edits.put_leg(edit tour, Leg { id, from: "A", to: "B", distance: rng.between(30, 300) })
    }
    :add_fuel_stop => if tour.legs.size < 3 {
      (to_stop, onward) = (rng.between(20, 120), rng.between(20, 120))
      split = copy (tour.legs.first_where(it => it.id == leg) else return)
      edits.add_fuel_stop(
        edit tour,
        split.id,
        "Stop",
        to_stop,
        max(onward, split.distance - to_stop),
      )
    }
    :remove_pilot => edits.remove_pilot(edit tour, pilot else return)
    :remove_aircraft => edits.remove_aircraft(edit tour, aircraft else return)
    :remove_leg => edits.remove_leg(edit tour, leg else return)
    :set_reserve => tour.club.reserve = rng.between(0, 120)
    :nudge_pilot => if pilot is not none { nudge_pilot(edit rng, edit tour.club) }
    :nudge_aircraft => if aircraft is not none { nudge_aircraft(edit rng, edit tour.club) }
    :change_pins => if leg is not none {
      pins = copy model.random_leg(edit rng, tour.club, 0).pins
      at = rng.below(tour.legs.size)
      if not tour.legs[at].is_flown() { tour.legs[at].pins = pins }
    }
  }
}

// These two change a single figure, which `revise` mustn't mistake for a new name.
fn nudge_pilot(edit rng: Rng, edit club: Club) {
  at = rng.below(club.pilots.size)
  other = model.random_pilot(edit rng, club.pilots[at].id, club.aircraft)
  if rng.chance(0.5) {
    club.pilots[at].weight = other.weight
  } else {
    club.pilots[at].permitted = other.permitted
  }
}

fn nudge_aircraft(edit rng: Rng, edit club: Club) {
  at = rng.below(club.aircraft.size)
  var aircraft = copy club.aircraft[at]
  match rng.below(5) {
    0 => aircraft.seats = rng.between(1, 4)
    1 => aircraft.speed = rng.between(60, 160)
    2 => aircraft.hourly_burn = rng.between(10, 90)
    3 => aircraft.tank = rng.between(20, 120)
    else => aircraft.allowance = rng.between(120, 400)
  }

  club.aircraft[at] = aircraft
}

fn random_sheet(edit rng: Rng) -> Sheet {
  club = model.random_small_club(edit rng)
  deal(model.random_tour(edit rng, club, rng.between(2, 3)), 1)
}

// Swaps two people and perhaps pins a crew, so that a revision starts from a sheet made by hand.
fn tinker(edit rng: Rng, edit sheet: Sheet) {
  if sheet.seatings.is_empty() { return }
  at = rng.below(sheet.seatings.size)
  [one, other] = rng.sample(
    sheet.tour.club.pilots.map(it => it.id),
    min(2, sheet.tour.club.pilots.size),
  ) else return
  Swap { at, mover: one, target: :person(other) }.make(edit sheet)

  crew = rng.choice(sheet.seatings[at] else return) else return
  if rng.chance(0.3) { sheet.pin(at, crew) }
}

fn expect_best(sheet: Sheet) {
  for at, leg in sheet.tour.legs {
    if leg.is_flown() { continue }
    expect (sheet.seatings[at] is none) == model.every_seating(sheet.tour.club, leg).is_empty()
  }

  expect model.squares(sheet) == model.least_squares(sheet.tour)
}

test "after each change of figures, only impossible legs are open and the sheet is the fairest" {
  set_time_limit(120s)
  var rng = random.new(each(0..60))
  var sheet = random_sheet(edit rng)
  var changes: List<Change> = Change.all
  rng.shuffle(edit changes)

  for change in changes {
    tinker(edit rng, edit sheet)
    var tour = copy sheet.tour
    make(change, edit rng, edit tour)
    if tour == sheet.tour { continue }

    sheet = revise(sheet, tour)
    expect_best(sheet)
  }
}

// What she was shown when she marked each leg, which nothing but a correction may change.
type Logbook = Map<LegId, (Int, Record)>

// Marks a random leg, or if that's flown, corrects or unmarks it.
fn land(edit rng: Rng, sheet: Sheet, edit logbook: Logbook) -> Tour {
  if sheet.seatings.is_empty() { return sheet.tour }
  at = rng.below(sheet.seatings.size)
  land_on(at, edit rng, sheet, edit logbook)
}

fn land_on(at: Size, edit rng: Rng, sheet: Sheet, edit logbook: Logbook) -> Tour {
  leg = sheet.tour.legs[at]
  crews = sheet.crews_at(at) else return sheet.tour
  minutes: List<Minutes> = crews.map(_ => rng.between(1, if rng.chance(0.1) { 4000 } else { 200 }))

  if not logbook.has(leg.id) {
    logbook[leg.id] = (leg.distance, Record { club: sheet.tour.club, crews, minutes })
    records.marked(sheet, at, minutes)
  } else if rng.chance(0.5) {
    logbook[leg.id].1.minutes = minutes
    records.corrected(sheet.tour, at, minutes)
  } else {
    _ = logbook.swap_remove(leg.id)
    records.unmarked(sheet.tour, at)
  }
}

test "through any run of changes, flown legs stay as marked and the rest are the fairest" {
  set_time_limit(240s)
  var rng = random.new(each(0..60))
  var sheet = random_sheet(edit rng)
  var logbook: Logbook = Map()
  var changes: List<Change> = Change.all
  rng.shuffle(edit changes)

  for change in changes {
    tinker(edit rng, edit sheet)
    var tour = copy sheet.tour
    if rng.chance(0.5) { tour = land(edit rng, sheet, edit logbook) }
    if tour == sheet.tour or rng.chance(0.5) { make(change, edit rng, edit tour) }
    if tour == sheet.tour { reshuffle(edit sheet, 2) } else { sheet = revise(sheet, tour) }

    expect_best(sheet)
    expect sheet.tour.club.pilots.map(it => sheet.minutes(it.id)) == model.totals(sheet)
    expect json.try_decode<Sheet>(json.encode(sheet)) == sheet
    expect sheet.tour.legs.count(leg => leg.is_flown()) == logbook.size
    for id, (distance, record) in logbook {
      expect sheet.tour.legs.any(
        leg => leg.id == id and leg.distance == distance and leg.record == record
      )
    }
  }
}

fn could_fly_again(tour: Tour, at: Size, flew: List<Crew>?) -> Bool {
  crews = flew else return false
  leg = Leg { ..tour.legs[at], pins: tour.legs[at].pins + crews }
  model.every_seating(tour.club, leg).has(crews)
}

const days: List<Text> = ["Mon", "Mon", "mon", "MON ", "Tue", "", " "]

test "marking, correcting and unmarking move nobody that day, and even out the other legs" {
  set_time_limit(240s)
  var rng = random.new(each(0..60))
  var sheet = random_sheet(edit rng)
  var logbook: Logbook = Map()

  for _ in 0..12 {
    var tour = copy sheet.tour
    if rng.chance(0.3) {
      make(Change.all[rng.below(Change.all.size)], edit rng, edit tour)
    }

    if tour.legs.is_empty() { continue }
    for edit leg in tour.legs { leg.day = days[rng.below(days.size)] }

    var before = revise(sheet, tour)
    tinker(edit rng, edit before)
    at = rng.below(tour.legs.size)
    next = land_on(at, edit rng, before, edit logbook)
    sheet = revise_around(before, next, at)
    if next == before.tour {
      expect sheet == before
      continue
    }

    var held = model.rest_of_day(tour.legs, at)
    if next.legs[at].is_flown() or could_fly_again(next, at, before.crews_at(at)) { held.push(at) }

    for other in held { expect sheet.crews_at(other) == before.crews_at(other) }
    expect_best(Sheet(model.holding(sheet, held), sheet.seatings))
  }
}

test "as fills are set, changed and cleared, flown legs keep theirs and the rest are the fairest" {
  set_time_limit(240s)
  var rng = random.new(each(0..30))
  var sheet = random_sheet(edit rng)
  var logbook: Logbook = Map()

  for _ in 0..8 {
    tinker(edit rng, edit sheet)
    var tour = copy sheet.tour
    if rng.chance(0.3) { tour = land(edit rng, sheet, edit logbook) }

    var aircraft = copy tour.club.aircraft[rng.below(tour.club.aircraft.size)]
    aircraft.standard_fill = if rng.chance(0.3) { none } else { rng.between(50, aircraft.tank) }
    flyers = tour.club.pilots.filter(it => it.permitted.has(aircraft.id)).map(it => it.id)
    edits.put_aircraft(edit tour, aircraft, flyers)
    if tour == sheet.tour { reshuffle(edit sheet, 2) } else { sheet = revise(sheet, tour) }

    expect_best(sheet)
    expect json.try_decode<Sheet>(json.encode(sheet)) == sheet
    for id, (_, record) in logbook {
      expect sheet.tour.legs.any(leg => leg.id == id and leg.record == record)
    }
  }
}

test "a reshuffle evens out a sheet that was swapped and pinned by hand" {
  set_time_limit(120s)
  var rng = random.new(each(0..30))
  var sheet = random_sheet(edit rng)
  for _ in 0..6 { tinker(edit rng, edit sheet) }

  reshuffle(edit sheet, 2)
  expect_best(sheet)
}

test "new names for everything, and a new order for the legs, move nobody" {
  set_time_limit(120s)
  var rng = random.new(each(0..30))
  var sheet = random_sheet(edit rng)
  for _ in 0..6 { tinker(edit rng, edit sheet) }

  var tour = Tour { ..sheet.tour, title: "New" }
  for edit pilot in tour.club.pilots { pilot.name = "New" }
  for edit aircraft in tour.club.aircraft { aircraft.name = "New" }
  tour.legs = tour.legs.reversed().map(leg => Leg { ..leg, day: "New", from: "New", to: "New" })

  expect revise(sheet, tour).seatings == sheet.seatings.reversed()
}

test "taking permissions away and giving them back, in any order, moves nobody" {
  set_time_limit(120s)
  var rng = random.new(each(0..30))
  var sheet = random_sheet(edit rng)
  for _ in 0..6 { tinker(edit rng, edit sheet) }

  var tour = copy sheet.tour
  for before in sheet.tour.club.pilots {
    var pilot = copy before
    for id in rng.sample(before.permitted, before.permitted.size) {
      pilot = edits.with_permission(edits.with_permission(pilot, id, false), id, true)
    }

    edits.put_pilot(edit tour, pilot)
  }

  expect revise(sheet, tour).seatings == sheet.seatings
}

test "any one figure can open a leg, and putting it back fills the leg again" {
  var tour = weekend
  match each(0..10) {
    0 => tour.club.aircraft[0].seats = 1
    1 => tour.club.aircraft[1].speed = 30
    2 => tour.club.aircraft[1].hourly_burn = 49
    3 => tour.club.aircraft[1].tank = 39
    4 => tour.club.aircraft[1].allowance = 88
    5 => tour.club.pilots[1].weight = 265
    6 => edits.put_aircraft(edit tour, weekend.club.aircraft[1], [])
    7 => tour.club.reserve = 161
    8 => tour.club.aircraft[1].standard_fill = 39
    else => tour.legs[0].distance = 301
  }

  opened = revise(deal(weekend, 0), tour)
  expect opened.seatings[0] is none
  expect_best(opened)
  expect_best(revise(opened, weekend))
}
