// The page with as many pilots, aircraft and legs as a tour can have.
import random
import test_tabs { css }
import ./browsing { enter_minutes, open_with, perform }
import ./edits
import ./fixtures { outward, weekend }
import ./ids
import ./model
import ./planner
import ./records
import ./sheet { Sheet }
import ./tour { Aircraft, Leg, LegId, Pilot, Tour, max_aircraft, max_legs, max_pilots }

with test_tabs

test "the largest tour is reshuffled and drawn" {
  set_time_limit(120s)
  var rng = random.new(each(0..3))
  club = model.random_club(edit rng, max_aircraft, max_pilots)
  legs = List.filled_by(max_legs, at => Leg { ..outward, id: LegId(at), distance: 30 + 11 * at })
  dealt = planner.deal(Tour { title: "Grand tour", club, legs }, 0)

  tab = open_with(dealt)
  tab.click("Reshuffle")
  open = dealt.seatings.count(seating => seating is none)
  expect tab.count(css(".why")) == open and tab.count(css(".seat .name")) == (30 - open) * 12
}

// Every pilot and aircraft is replaced after each leg, and only the last leg is still to come.
fn tour_of_strangers() -> Sheet {
  legs = List.filled_by(max_legs, at => Leg { ..outward, id: LegId(at) })
  var tour = Tour { title: "Strangers", legs }
  for at in 0..max_legs {
    for aircraft in copy tour.club.aircraft { edits.remove_aircraft(edit tour, aircraft.id) }
    for pilot in copy tour.club.pilots { edits.remove_pilot(edit tour, pilot.id) }
    for _ in 0..max_pilots {
      id = ids.new_pilot_id(tour)
      edits.put_pilot(edit tour, Pilot { id, name: "Pilot {Int(id)}", weight: 60, permitted: [] })
    }

    for _ in 0..max_aircraft {
      id = ids.new_aircraft_id(tour)
      flyers = tour.club.pilots.map(it => it.id)
      edits.put_aircraft(
        edit tour,
        Aircraft { ..weekend.club.aircraft[0], id, name: "Plane {Int(id)}" },
        flyers,
      )
    }

    if at == max_legs - 1 { break }
    crews = planner.deal(Tour { ..tour, legs: [outward] }, 0).seatings[0]
    tour =
      records.marked(Sheet(tour, List.filled(max_legs, crews)), at, List.filled(max_aircraft, 4000))
  }

  planner.deal(tour, 0)
}

test "those who have gone don't count toward the limits, and all fit on the page" {
  set_time_limit(480s)
  tab = open_with(tour_of_strangers())
  enter_minutes(tab, "Mark as flown, leg 30", [])
  expect tab.count(css(".box.flown")) == 30 * 5 and tab.count(css(".share")) == 30 * 12
  expect tab.count(css(".has-left")) == 29 * 12
  expect tab.texts(css("aside dd")) == ["25 min", "60 min apart"]

  perform(tab, "Pilots; Remove Pilot 360")
  expect not tab.is_disabled("Add a pilot")
  perform(tab, "Aircraft; Remove Plane 150")
  expect not tab.is_disabled("Add an aircraft")
}
