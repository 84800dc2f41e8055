// Standard fills as the organizer sees them, in the form, on the sheet and in files.
import json
import random
import test_tabs { BrowserTab, css, open_blank_tab, open_tab }
import ./browsing {
  cells, enter_minutes, enter_reserve, open_file, open_with, perform, pick, saved_sheet, seated,
}
import ./fixtures { wren, wren_club }
import ./model
import ./planner
import ./sheet { Sheet }
import ./tour {
  Aircraft, AircraftId, Crew, Leg, LegId, Pilot, PilotId, Tour, max_aircraft, max_legs, max_pilots,
}

with test_tabs

const wren_tour = Tour {
  title: "Wren's tour",
  club: wren_club,
  legs: [
    Leg { id: LegId(1), from: "Home", to: "Away", distance: 120 },
    Leg { id: LegId(2), from: "Away", to: "Home", distance: 60 },
  ],
}

fn open_wren() -> BrowserTab { open_with(planner.deal(wren_tour, 0)) }

fn set_fill(tab: BrowserTab, aircraft: Str, entry: Str) {
  perform(tab, "Aircraft; Edit {aircraft}; Standard fill (L)={entry}; Save; Crew sheet")
}

// The fuel and the load to spare in each box of a leg.
fn loads(tab: BrowserTab, leg: Int) -> Text { tab.texts(css("#leg-{leg} .box footer")).join(", ") }

fn reasons(tab: BrowserTab, leg: Int) -> Text { tab.texts(css("#leg-{leg} .why p")).join(" ") }

test "Heron's fill is in all its boxes and on its pilots' cards, and is one step to undo" {
  set_time_limit(120s)
  tab = open_tab("/")
  (before, first_crews) = (tab.texts(css(".legs section")), seated(tab, 1))
  set_fill(tab, "Heron", "110")

  var spares = List<Text>()
  for leg in [1, 2, 3, 4, 5, 6, 8, 9] {
    weights = tab.texts(css("#leg-{leg} .livery-0 .seat small"))
    spare = 305 - weights.sum(it => it.cut(' ').0.to_int() else panic("{it} is a weight"))
    expect loads(tab, leg).starts_with("110 L standard fill {spare} kg to spare,") and spare >= 0
    if tab.texts(css("#leg-{leg} .livery-0 .name")).has("Fergus") { spares.push("{spare}") }
  }

  expect seated(tab, 1) != first_crews and tab.texts(css("#leg-1 .time"))[0] == "45 min"
  expect tab.texts(css("#leg-1 .fuel"))[1..] == ["50 L with reserve", "38 L with reserve"]
  expect tab.count(css(".why")) == 1 and tab.count(css("#leg-7 .why")) == 1
  expect tab.count(css(".toast"), showing: "legs have new crews. 1 leg is open.") == 1

  tab.click("Fergus's tour")
  row = "tbody tr:has(.livery-0)"
  expect tab.texts(css("{row} > :nth-child(5)"))
    == List<Text>.filled(spares.size, "110 standard fill")
  expect tab.texts(css("{row} > :nth-child(6)")) == spares and not spares.is_empty()

  perform(tab, "Close; Undo")
  expect tab.texts(css(".legs section")) == before and tab.is_disabled("Undo")
}

test "a pinned crew that the fill makes too heavy opens its leg, until the fill is cleared" {
  set_time_limit(120s)
  tab = open_tab("/")
  tab.click("Pin the crew of Heron on leg 1")
  set_fill(tab, "Heron", "110")
  expect reasons(tab, 1)
    == "A pinned crew can't go: Heron would be 5 kg too heavy with its fuel and reserve."

  set_fill(tab, "Heron", "")
  expect tab.texts(css("#leg-1 .pinned .name")) == ["Fergus", "Amara", "Elspeth", "Greta"]
  expect loads(tab, 1).starts_with("57 L with reserve 33 kg to spare,")
}

test "a fill weighs the same on every leg, so if it's too heavy no shorter leg is offered" {
  tab = open_wren()
  expect loads(tab, 1) == "53 L with reserve 31 kg to spare"
  expect loads(tab, 2) == "38 L with reserve 42 kg to spare"

  for (fill, spare) in [(80, 12), (97, 0)] {
    set_fill(tab, "Wren", "{fill}")
    for leg in [1, 2] {
      expect loads(tab, leg) == "{fill} L standard fill {spare} kg to spare"
    }

    expect tab.texts(css(".box .time")) == ["60 min", "30 min"]
  }

  set_fill(tab, "Wren", "98")
  for leg in [1, 2] {
    expect reasons(tab, leg)
      == "With fuel and reserve aboard, even the best seating leaves an aircraft 1 kg too heavy."
  }

  expect not tab.is_visible("Add a fuel stop")
}

fn expect_refusal(tab: BrowserTab, usable: Int) {
  before = saved_sheet(tab)
  tab.press("enter")
  expect tab.texts(css("dialog [role=alert]"))
    == ["The standard fill has to be blank, or a whole number from 1 to {usable}, the usable fuel."]
  expect tab.is_disabled("Save") and saved_sheet(tab) == before
}

test "a fill that isn't a whole number from 1 to the usable fuel is refused" {
  tab = open_wren()
  perform(tab, "Aircraft; Edit Wren")
  for entry in ["0", "101", "80.5", "full", "-80", "99999999999999999999"] {
    tab.type("Standard fill (L)", entry)
    expect_refusal(tab, 100)
  }

  tab.click("Cancel")
  expect tab.is_disabled("Undo")
  for entry in ["1", "100"] {
    perform(tab, "Edit Wren; Standard fill (L)={entry}; Save")
    expect cells(tab, 7) == entry
  }
}

test "the usable fuel can't be less than the fill, in the form or in a file" {
  tab = open_wren()
  set_fill(tab, "Wren", "80")
  perform(tab, "Aircraft; Edit Wren; Usable fuel (L)=79")
  expect_refusal(tab, 79)
  perform(tab, "Usable fuel (L)=80; Save")
  expect cells(tab, 5) == "80" and cells(tab, 7) == "80"

  // With every leg open, there are no crews to refuse it for.
  file = json.encode(Sheet(saved_sheet(tab).tour, [none, none]))
  open_file(tab, file.replace(`"tank":80`, `"tank":79`).bytes)
  expect tab.is_visible("That isn't a crew sheet, or its crews break the rules.")
  tab.click("Cancel")
  open_file(tab, file.replace(`"tank":80`, `"tank":81`).bytes)
  expect cells(tab, 5) == "81" and cells(tab, 7) == "80"
}

test "a flown leg keeps the fill that it was marked with, until it's unmarked" {
  tab = open_wren()
  set_fill(tab, "Wren", "80")
  enter_minutes(tab, "Mark as flown, leg 1", [])
  set_fill(tab, "Wren", "90")
  expect loads(tab, 1) == "80 L standard fill 12 kg to spare"
  expect loads(tab, 2) == "90 L standard fill 5 kg to spare"

  set_fill(tab, "Wren", "")
  expect loads(tab, 1) == "80 L standard fill 12 kg to spare" and tab.is_visible("Extra fuel")
  expect loads(tab, 2) == "38 L with reserve 42 kg to spare"
  tab.click("Ann's tour")
  expect cells(tab, 5) == "80 standard fill, 38" and cells(tab, 6) == "12, 42"

  perform(tab, "Close; Unmark, leg 1")
  expect loads(tab, 1) == "53 L with reserve 31 kg to spare"
}

test "a swap goes by the fill of the aircraft that has one" {
  (lark, ann, bo, cy, di) = (AircraftId(2), PilotId(1), PilotId(2), PilotId(3), PilotId(4))
  var tour = wren_tour
  tour.club.aircraft = [
    Aircraft { ..wren, standard_fill: 80 },
    Aircraft { ..wren, id: lark, name: "Lark" },
  ]
  tour.club.pilots.push(Pilot { id: cy, name: "Cy", weight: 95, permitted: [] })
  tour.club.pilots.push(Pilot { id: di, name: "Di", weight: 60, permitted: [] })
  for edit pilot in tour.club.pilots { pilot.permitted = [wren.id, lark] }

  crews: List<Crew> = [
    Crew { aircraft: wren.id, pilot: ann, passengers: [bo] },
    Crew { aircraft: lark, pilot: cy, passengers: [di] },
  ]
  tab = open_with(Sheet(tour, [crews, crews]))
  expect loads(tab, 1) == "80 L standard fill 12 kg to spare, 53 L with reserve 26 kg to spare"

  perform(tab, "Bo, riding in Wren on leg 1; Cy, flying Lark on leg 1")
  expect tab.is_visible("Wren would be 3 kg too heavy with its fuel and reserve.")
  expect tab.is_disabled("Make the swap")

  perform(tab, "Cancel; Bo, riding in Wren on leg 1; Di, riding in Lark on leg 1; Make the swap")
  expect loads(tab, 1) == "80 L standard fill 32 kg to spare, 53 L with reserve 6 kg to spare"
}

test "a fill is still there after a reload, in a file and in a new tour" {
  set_time_limit(120s)
  tab = open_wren()
  set_fill(tab, "Wren", "80")
  tab.reload()
  expect loads(tab, 1) == "80 L standard fill 12 kg to spare"

  pick(tab, "Save to a file")
  other = open_tab("/", browser: "phone")
  open_file(other, tab.downloads()[0].body)
  expect loads(other, 1) == "80 L standard fill 12 kg to spare"

  perform(tab, "Tour; Start a new tour…; Title=Next; Save; Aircraft")
  expect cells(tab, 7) == "80"
}

// The page saved this before there were standard fills, so don't bring it up to date.
const earlier_save = [
  `{"tour":{"title":"Wren's tour","club":{"aircraft":[`,
  `{"id":1,"name":"Wren","seats":2,"speed":120,"hourly_burn":30,"tank":100,"allowance":220}],`,
  `"pilots":[{"id":1,"name":"Ann","weight":70,"permitted":[1]},`,
  `{"id":2,"name":"Bo","weight":80,"permitted":[1]}],"reserve":45},`,
  `"legs":[{"id":1,"day":"","from":"Home","to":"Away","distance":120,"pins":[],`,
  `"record":{"club":{"aircraft":[`,
  `{"id":1,"name":"Wren","seats":2,"speed":120,"hourly_burn":30,"tank":100,"allowance":220}],`,
  `"pilots":[{"id":1,"name":"Ann","weight":70,"permitted":[1]},`,
  `{"id":2,"name":"Bo","weight":80,"permitted":[1]}],"reserve":45},`,
  `"crews":[{"aircraft":1,"pilot":2,"passengers":[1]}],"minutes":[65]}},`,
  `{"id":2,"day":"","from":"Away","to":"Home","distance":60,`,
  `"pins":[{"aircraft":1,"pilot":1,"passengers":[2]}]}]},`,
  `"seatings":[null,[{"aircraft":1,"pilot":1,"passengers":[2]}]]}`,
].join("")

test "an older file or save opens with its crews, pin and record, and no fill" {
  set_time_limit(120s)
  tab = open_blank_tab()
  is_file = each(true, false)
  if not is_file { tab.store(:local, "crew-sheet", earlier_save) }
  tab.visit("/")
  if is_file { open_file(tab, earlier_save.bytes) }

  expect tab.texts(css(".box .time")) == ["65 min flown, 60 planned", "30 min"]
  expect tab.texts(css(".fuel")) == ["53 L with reserve", "38 L with reserve"]
  expect seated(tab, 1) == ["Bo", "Ann"] and tab.texts(css(".pinned .name")) == ["Ann", "Bo"]
  tab.click("Aircraft")
  expect cells(tab, 7) == ""
}

test "a leg that needs more than the fill is left open, and a fuel stop mends it" {
  tab = open_wren()
  set_fill(tab, "Wren", "53")
  expect loads(tab, 1) == "53 L standard fill 31 kg to spare"

  // 52 L last 104 minutes, which leaves 59 before the reserve.
  set_fill(tab, "Wren", "52")
  expect reasons(tab, 1)
    == "Wren needs 53 L with the reserve, and its standard fill is 52 L. "
      + "A leg of up to 118 nm would work."
  expect loads(tab, 2) == "52 L standard fill 32 kg to spare"

  perform(tab, "Add a fuel stop; Stop at=Moor; From Home (nm)=60; On to Away (nm)=65; Save")
  expect tab.count(css(".why")) == 0
}

test "a larger reserve opens the legs to come that the fill no longer covers" {
  tab = open_wren()
  set_fill(tab, "Wren", "60")
  enter_minutes(tab, "Mark as flown, leg 1", [("Wren", 300)])
  enter_reserve(tab, "120")
  expect loads(tab, 1) == "60 L standard fill 26 kg to spare"
  expect reasons(tab, 2) == "Wren needs 75 L with the reserve, and its standard fill is 60 L."
}

test "the largest tour is shared out again as each aircraft gets a fill" {
  set_time_limit(240s)
  var rng = random.new(0)
  club = model.random_club(edit rng, max_aircraft, max_pilots)
  legs = List.filled_by(max_legs, at => Leg {
    ..wren_tour.legs[0],
    id: LegId(at),
    distance: 30 + 8 * at,
  })

  tab = open_with(planner.deal(Tour { title: "Grand tour", club, legs }, 0))
  tab.click("Aircraft")
  for aircraft in club.aircraft {
    perform(tab, "Edit {aircraft.name}; Standard fill (L)=80; Save")
  }

  tab.click("Crew sheet")
  in_range = legs.count(leg => club.aircraft.all(it => model.needed(club, it, leg) <= 80))
  expect 0 < in_range < max_legs and tab.count(css(".why")) == max_legs - in_range
  expect tab.count(css(".fuel", text: "80 L standard fill")) == in_range * max_aircraft
}
