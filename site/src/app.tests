import random
import test_tabs { css, open_tab }
import ./browsing { enter_minutes, open_weekend, open_with, perform, seated, totals }
import ./fixtures {
  bob, di, standard_fill_sheet, half_flown_sheet, in_trainer, outward, usual_crews, weekend,
  weekend_sheet,
}
import ./edits
import ./ids
import ./model
import ./planner
import ./records
import ./sheet { Sheet }
import ./tour { Aircraft, Leg, LegId, Pilot, Tour, max_aircraft, max_legs, max_pilots }

with test_tabs

test "the page opens on a filled sample, labeled as a draft" {
  tab = open_tab("/")
  expect tab.texts(css(".stamp")) == ["Draft for each pilot's own checks"]
  for leg in [1, 2, 3, 4, 5, 6, 8, 9] {
    expect seated(tab, leg).sorted().join(" ")
      == "Amara Bernard Carys Dev Elspeth Fergus Greta Hiro"
  }
}

test "each box shows its crew, time, fuel and load to spare" {
  tab = open_weekend()
  expect tab.texts(css(".legs h2")) == ["Home to Away", "Away to Home"]
  expect seated(tab, 1) == ["Bob", "Cy", "Di", "Ann"]
  expect tab.texts(css(".flying .name")) == ["Bob", "Di", "Cy", "Ann"]
  expect tab.texts(css("#leg-1 .seat small")) == ["100 kg", "90 kg", "70 kg", "60 kg"]
  expect tab.count(css("#leg-1 .vacant")) == 2
  expect tab.texts(css(".box .time")) == ["60 min", "80 min", "30 min", "40 min"]
  expect tab.texts(css("#leg-2 .fuel")) == ["35 L with reserve", "27 L with reserve"]
  expect tab.texts(css(".spare"))
    == ["74 kg to spare", "20 kg to spare", "14 kg to spare", "99 kg to spare"]
}

test "a gauge divides the allowance among crew, fuel, reserve and what's spare" {
  tab = open_weekend()
  gauge = "#leg-1 .livery-0 .gauge"
  expect tab.attribute(css(gauge), "aria-label")
    == "Crew 190 kg + leg fuel 22 kg + reserve 14 kg, of 300 kg"
  for at, kilograms in [190, 22, 14, 74] {
    expect tab.attribute(css("{gauge} :nth-child({at + 1})"), "style") == "flex-grow: {kilograms};"
  }
}

test "an impossible leg is left open, with the reason" {
  tab = open_tab("/")
  expect seated(tab, 7).is_empty()

  // The Pipit takes 175 minutes at 21 L an hour. Its tanks last 205, or 160 before the reserve.
  expect tab.texts(css("#leg-7 .why p")) == [
    "Pipit needs 77 L with the reserve, and its tanks hold 72 L.",
    "A leg of up to 245 nm would work.",
  ]
}

test "the chart shows each pilot's flights, and how far apart they are" {
  tab = open_weekend()
  expect tab.texts(css(".share .who")) == ["Ann", "Bob", "Cy", "Di"]
  expect totals(tab) == "40 60 30 80"
  expect tab.texts(css("aside dd")) == ["53 min", "50 min apart"]
  expect tab.texts(css(".flight")) == ["2", "1", "2", "1"]
  expect tab.attribute(css(".share:nth-child(1) .livery-1"), "style") == "width: 50%;"
  expect tab.attribute(css(".share:nth-child(2) .livery-0"), "style") == "width: 75%;"
  expect tab.attribute(css(".share:nth-child(2) i"), "style") == "left: 66.25%;"
  expect tab.attribute(css(".share:nth-child(3) .flight"), "data-tip")
    == "Away to Home in Tourer, 30 min"
  expect tab.count(css("aside .warning")) == 0
}

test "the chart says when it leaves out an open leg" {
  expect open_tab("/").texts(css("aside .warning")) == ["This leaves out 1 open leg."]
}

test "a reshuffle can be undone and redone" {
  tab = open_weekend()
  expect tab.is_disabled("Undo")
  tab.click("Reshuffle")
  reshuffled = seated(tab, 1) + seated(tab, 2)
  expect reshuffled != ["Bob", "Cy", "Di", "Ann", "Cy", "Bob", "Di", "Ann"]

  tab.click("Undo")
  expect seated(tab, 1) + seated(tab, 2) == ["Bob", "Cy", "Di", "Ann", "Cy", "Bob", "Di", "Ann"]
  tab.press("control+shift+z")
  expect seated(tab, 1) + seated(tab, 2) == reshuffled and tab.is_disabled("Redo")
}

test "a reshuffle evens out the minutes, and says by how much" {
  tab = open_with(Sheet(weekend, [usual_crews, usual_crews]))
  expect totals(tab) == "0 90 0 120"
  tab.click("Reshuffle")

  // The four flights of 30, 40, 60 and 80 minutes now go to four different pilots.
  expect tab.is_visible("Reshuffled. The gap is 50 min, and was 120.")
}

test "a load with little to spare stands out" {
  var tour = weekend
  tour.club.pilots[3].weight = 81
  tab = open_with(Sheet(tour, [usual_crews, usual_crews]))
  expect tab.texts(css(".spare.warning")) == ["9 kg to spare"]
}

test "a pinned crew survives reshuffles and a reload" {
  set_time_limit(120s)
  tab = open_tab("/")
  crew = tab.texts(css("#leg-2 .livery-1 .name"))
  everyone = tab.texts(css(".seat .name"))
  tab.click("Pin the crew of Kestrel on leg 2")
  for _ in 0..3 {
    tab.click("Reshuffle")
    tab.reload()
    expect tab.texts(css("#leg-2 .livery-1.pinned .name")) == crew
    expect tab.texts(css(".seat .name")) != everyone
  }

  tab.click("Pin the crew of Kestrel on leg 2")
  expect tab.count(css(".pinned")) == 0
}

test "a pin that keeps a leg open can be taken off there, which fills the leg" {
  var tour = weekend
  tour.legs[0].pins = [in_trainer(di, [bob])]
  tab = open_with(planner.deal(tour, 0))
  expect seated(tab, 1).is_empty()
  tab.click("Unpin Di and Bob")
  expect seated(tab, 1).size == 4
}

test "an undo can't erase what another tab has done" {
  first = open_weekend()
  second = open_tab("/")
  first.click("Pin the crew of Tourer on leg 1")
  second.click("Pin the crew of Trainer on leg 2")
  expect first.count(css(".pinned")) == 2 and first.is_disabled("Undo")
}

test "a printout has the crews, the reserve and the draft label, and no controls" {
  tab = open_weekend()
  expect tab.is_visible("Reshuffle")
  tab.set_printing(true)
  expect tab.is_visible("Draft for each pilot's own checks") and tab.is_visible("40 min reserve")
  expect tab.is_visible("74 kg to spare") and not tab.is_visible("Reshuffle")
}

test "a printout has just the sheet or the card, whatever she was in the middle of" {
  var tour = weekend
  tour.legs[1].distance = 400
  tour.legs[1].pins = [usual_crews[1]]
  tab = open_with(Sheet(tour, [usual_crews, none]))
  if each(false, true) {
    tab.click("Ann, riding in Trainer on leg 1")
    tab.click("Di, flying Trainer on leg 1")
  }

  is_card = each(false, true)
  if is_card { tab.click("Di's tour") }
  tab.set_printing(true)

  expect tab.texts(css("button:not(.seat, .who), .dock, .change")).is_empty()
  expect tab.texts(css(".seat .name, .why strong")).size == if is_card { 0 } else { 5 }
  if is_card { expect tab.texts(css("body")) == tab.texts(css("dialog")) }
}

test "whatever is printed has every warning that's at the foot of the page" {
  set_time_limit(120s)
  tab = open_with(each(weekend_sheet(), standard_fill_sheet(), half_flown_sheet()))
  if each(false, true) { perform(tab, "Pilots; Remove Ann; Crew sheet") }

  // Its last sentence is about the sample, and not about flying.
  foot = tab.texts(css("main ~ footer")).join(" ")
  warnings = foot.cut_text(" The sample's").0.split_text(". ").list()
  expect warnings.size >= 3

  cards = tab.count(css(".who"))
  for card in 0..=cards {
    if card > 0 { tab.click(css(".share:nth-child({card}) .who")) }
    tab.set_printing(true)
    for warning in warnings { expect tab.has_text(css("body"), warning) }
    tab.set_printing(false)
    if card > 0 { tab.click("Close") }
  }
}

// A flight in the chart is let off, since its pilot's card has the same figures.
test "whatever has a tooltip can take the keyboard's focus" {
  tab = open_weekend()
  tab.click(Screen.all[each(0..4)].label)
  expect tab.count(css("[data-tip]")) > 0
  expect tab.count(css("[data-tip]:not(button, [tabindex='0'], .flight)")) == 0
}

test "every screen fits a phone" {
  set_time_limit(120s)
  tab = open_tab("/")
  tab.resize(360, 740)
  for screen in Screen.all {
    tab.click(screen.label)
    expect not tab.overflows_horizontally(css("html"))
  }
}

test "a tour that's under way fits a phone, and prints as a draft with no controls" {
  set_time_limit(120s)
  tab = open_with(half_flown_sheet())
  tab.resize(320, 640)
  for label in ["Pilots", "Remove Di", "Legs", "Crew sheet", "Correct the minutes, leg 1"] {
    tab.click(label)
    expect not tab.overflows_horizontally(css("html, dialog"))
  }

  tab.click("Cancel")
  tab.set_printing(true)
  expect tab.texts(css("button:not(.seat, .who)")).is_empty()
  for text in ["Draft for each pilot's own checks", "Flown", "Has left", "95 flown, 0 to come"] {
    expect tab.is_visible(text)
  }
}

test "the largest tour is reshuffled and drawn" {
  set_time_limit(120s)
  var rng = random.new(each(0..3))
  club = model.random_club(edit rng, max_aircraft, max_pilots)
  legs = List.filled_by(max_legs, at => Leg { ..outward, id: LegId(at), distance: 30 + 11 * at })
  dealt = planner.deal(Tour { title: "Grand tour", club, legs }, 0)

  tab = open_with(dealt)
  tab.click("Reshuffle")
  open = dealt.seatings.count(seating => seating is none)
  expect tab.count(css(".why")) == open and tab.count(css(".seat .name")) == (30 - open) * 12
}

// Every pilot and aircraft is replaced after each leg, and only the last leg is still to come.
fn tour_of_strangers() -> Sheet {
  legs = List.filled_by(max_legs, at => Leg { ..outward, id: LegId(at) })
  var tour = Tour { title: "Strangers", legs }
  for at in 0..max_legs {
    for aircraft in copy tour.club.aircraft { edits.remove_aircraft(edit tour, aircraft.id) }
    for pilot in copy tour.club.pilots { edits.remove_pilot(edit tour, pilot.id) }
    for _ in 0..max_pilots {
      id = ids.new_pilot_id(tour)
      edits.put_pilot(edit tour, Pilot { id, name: "Pilot {Int(id)}", weight: 60, permitted: [] })
    }

    for _ in 0..max_aircraft {
      id = ids.new_aircraft_id(tour)
      flyers = tour.club.pilots.map(it => it.id)
      edits.put_aircraft(
        edit tour,
        Aircraft { ..weekend.club.aircraft[0], id, name: "Plane {Int(id)}" },
        flyers,
      )
    }

    if at == max_legs - 1 { break }
    crews = planner.deal(Tour { ..tour, legs: [outward] }, 0).seatings[0]
    tour =
      records.marked(Sheet(tour, List.filled(max_legs, crews)), at, List.filled(max_aircraft, 4000))
  }

  planner.deal(tour, 0)
}

test "those who have gone don't count toward the limits, and all fit on the page" {
  set_time_limit(480s)
  tab = open_with(tour_of_strangers())
  enter_minutes(tab, "Mark as flown, leg 30", [])
  expect tab.count(css(".box.flown")) == 30 * 5 and tab.count(css(".share")) == 30 * 12
  expect tab.count(css(".has-left")) == 29 * 12
  expect tab.texts(css("aside dd")) == ["25 min", "60 min apart"]

  perform(tab, "Pilots; Remove Pilot 360")
  expect not tab.is_disabled("Add a pilot")
  perform(tab, "Aircraft; Remove Plane 150")
  expect not tab.is_disabled("Add an aircraft")
}

test "clicking and typing at random never breaks a tour that's under way" {
  set_time_limit(120s)
  tab = open_with(half_flown_sheet())
  tab.click(Screen.all[each(0..4)].label)
  tab.run_random_steps(40)
}

test "clicking and typing at random never breaks the page" {
  set_time_limit(120s)
  tab = open_weekend()
  tab.click(Screen.all[each(0..4)].label)
  tab.run_random_steps(40)
}
