import json
import random
import test_tabs { css, open_tab }
import ../browsing { enter_reserve, open_file, open_with, perform, saved_sheet, seated, totals }
import ../fixtures { ann, bob, cy, di, in_trainer, outward, usual_crews, weekend, wren_club }
import ../planner
import ../sample { island_week }
import ../sheet { Sheet }
import ../tour { AircraftId, Crew, Leg, LegId, PilotId, Tour }

with test_tabs

test "an impossible leg is left open, with the reason" {
  tab = open_tab("/")
  expect seated(tab, 7).is_empty()

  // The Pipit takes 175 minutes at 21 L an hour. Its tanks last 205, or 160 before the reserve.
  expect tab.texts(css("#leg-7 .why p")) == [
    "Pipit needs 77 L with the reserve, and its tanks hold 72 L.",
    "A leg of up to 245 nm would work.",
  ]
}

test "a pin that keeps a leg open can be taken off there, which fills the leg" {
  var tour = weekend
  tour.legs[0].pins = [in_trainer(di, [bob])]
  tab = open_with(planner.deal(tour, 0))
  expect seated(tab, 1).is_empty()
  tab.click("Unpin Di and Bob")
  expect seated(tab, 1).size == 4
}

test "a saved pin that names a stranger gives a reason, and can be taken off" {
  var tour = weekend
  tour.legs[0].pins = [in_trainer(di, [PilotId(99)])]
  tab = open_with(Sheet(tour, [none, usual_crews]))
  expect tab.texts(css(".why p"))
    == ["A pilot or an aircraft is pinned twice, or is pinned but isn't on the tour."]

  tab.click("Unpin Di and Someone who has left")
  expect seated(tab, 1).size == 4
}

test "a leg that's too heavy offers a distance, and says that its pins weren't counted" {
  // These are the figures that obstacles.tests works out by hand.
  var tour = weekend
  tour.club.aircraft[0].allowance = 210
  tour.legs[0].distance = 180
  tour.legs[0].pins = [usual_crews[1]]
  tab = open_with(Sheet(tour, [none, none]))
  expect tab.texts(css("#leg-1 .why p")) == [
    "With fuel and reserve aboard, even the best seating leaves an aircraft 10 kg too heavy.",
    "A leg of up to 120 nm would work, leaving its pins aside.",
  ]
}

test "a leg that's out of range names each aircraft whose tanks are too small, and no other" {
  set_time_limit(120s)
  tab = open_tab("/")
  perform(tab, "Legs; Edit Northwick to Abbey Sands; Distance (nm)=480; Save; Crew sheet")
  expect tab.texts(css("#leg-7 .why p")) == [
    "Kestrel needs 156 L with the reserve, and its tanks hold 150 L. "
      + "Pipit needs 126 L with the reserve, and its tanks hold 72 L.",
    "A leg of up to 245 nm would work.",
  ]
}

test "each leg names its own aircraft, when the reserve puts them out of range" {
  set_time_limit(120s)
  tab = open_tab("/")
  enter_reserve(tab, "240")
  expect tab.texts(css("#leg-1 .why p"))
    == ["Pipit needs 107 L with the reserve, and its tanks hold 72 L."]
  expect tab.texts(css("#leg-2 .why p")) == [
    "Heron needs 195 L with the reserve, and its tanks hold 190 L. "
      + "Kestrel needs 160 L with the reserve, and its tanks hold 150 L. "
      + "Pipit needs 117 L with the reserve, and its tanks hold 72 L.",
  ]
}

test "a leg that a file leaves open for no reason says so, and a reshuffle fills it" {
  tab = open_with(Sheet(weekend, [none, usual_crews]))
  expect tab.texts(css(".why p")) == ["It can be flown. Reshuffle to fill it in."]
  tab.click("Reshuffle")
  expect seated(tab, 1).size == 4
  tab.press("control+z")
  expect seated(tab, 1).is_empty()
}

test "taking a pin off an open leg says if that has changed other legs' crews" {
  var tour = weekend
  tour.legs.push(Leg { ..outward, id: LegId(23), distance: 400, pins: [usual_crews[1]] })
  tab = open_with(Sheet(tour, [usual_crews, usual_crews, none]))
  tab.click("Unpin Di and Ann")
  expect totals(tab) != "0 90 0 120"
  expect tab.count(css(".toast"), showing: "new crews.") == 1
}

// If two rows shared a key, `stet test` would print a note about it here.
test "either crew can be unpinned, if a file pins one aircraft twice" {
  set_time_limit(120s)
  var tour = island_week
  pipit = tour.club.aircraft[2].id
  tour.legs[0].pins = [2, 3].map(at => Crew { aircraft: pipit, pilot: tour.club.pilots[at].id })
  tab = open_tab("/")
  open_file(tab, json.encode(Sheet(copy tour, tour.legs.map(_ => none))).bytes)
  expect tab.texts(css("#leg-1 button")) == ["Unpin Carys", "Unpin Dev"]

  (unpinned, kept) = each(("Dev", "Carys"), ("Carys", "Dev"))
  tab.click("Unpin {unpinned}")
  expect seated(tab, 1).size == 8 and tab.texts(css("#leg-1 .livery-2.pinned .name")) == [kept]
}

test "an Unpin button keeps to its crew when another pin on that aircraft goes" {
  var tour = weekend
  tour.legs[0].pins = [ann, cy, di].map(pilot => in_trainer(pilot, []))
  tab = open_with(Sheet(tour, [none, usual_crews]))
  tab.focus("Unpin Cy")
  open_tab("/").click("Unpin Ann")
  tab.press("enter")
  expect tab.texts(css("#leg-1 .pinned .name")) == ["Di"]
}

test "whatever a file pins, each crew has one button, which takes off just that crew" {
  set_time_limit(120s)
  var rng = random.new(each(0..20))
  crews = [
    (in_trainer(di, []), "Unpin Di"),
    (in_trainer(di, [ann]), "Unpin Di and Ann"),
    (in_trainer(ann, [di]), "Unpin Ann and Di"),
    (usual_crews[0], "Unpin Bob and Cy"),
    (Crew { aircraft: AircraftId(99), pilot: cy }, "Unpin Cy"),
  ]
  var pinned = List.filled_by(6, _ => crews[rng.below(crews.size)])

  // The leg is out of range, so it stays open until the last pin has gone.
  leg = Leg { ..outward, distance: 400, pins: pinned.map(it => it.0) }
  tab = open_with(Sheet(Tour { ..weekend, legs: [leg] }, [none]))
  other = open_tab("/")
  while rng.choice(pinned) is some((crew, label)) {
    expect crews.all(it => tab.count(css("button", text: it.1)) == Int(pinned.has(it)))

    focused = pinned[rng.below(pinned.size)].1
    tab.focus(focused)
    other.click(label)
    if focused != label { expect tab.is_focused(focused) }

    pinned.retain(it => it.0 != crew)
    expect saved_sheet(tab).tour.legs[0].pins == pinned.map(it => it.0)
  }
}

test "a pinned stranger stays when someone else is removed, and goes with the pin's pilot" {
  set_time_limit(120s)
  var tour = island_week
  (pipit, dev) = (tour.club.aircraft[2].id, tour.club.pilots[3].id)
  tour.legs[0].pins = [Crew { aircraft: pipit, pilot: dev, passengers: [PilotId(99)] }]
  tab = open_tab("/")
  open_file(tab, json.encode(planner.deal(tour, 3)).bytes)

  perform(tab, "Pilots; Remove Hiro; Crew sheet")
  expect seated(tab, 1).is_empty() and tab.is_visible("Unpin Dev and Someone who has left")
  perform(tab, "Pilots; Remove Dev; Crew sheet")
  expect tab.has_text(css(".toasts"), "Removed Dev. That took away 1 pinned crew.")
  expect seated(tab, 1).size == 6
}

test "a fuel stop is only offered while the tour has room for another leg" {
  set_time_limit(120s)
  var club = wren_club
  club.aircraft[0].allowance = 300
  var legs = List.filled_by(max_legs, at => Leg { ..outward, id: LegId(at), distance: 60 })
  legs[0].distance = 400
  legs[max_legs - 1].to = "Journey's End"
  tab = open_with(planner.deal(Tour { title: "Long", club, legs }, 0))
  expect tab.texts(css("#leg-1 .why p")) == [
    "Wren needs 123 L with the reserve, and its tanks hold 100 L.",
    "A leg of up to 310 nm would work.",
  ]
  expect not tab.is_visible("Add a fuel stop")

  tab.click("Legs")
  expect tab.is_visible("A tour can have up to 30.") and tab.is_disabled("Add a leg")
  perform(tab, "Remove Home to Journey's End; Crew sheet")
  expect tab.texts(css("#leg-1 button")) == ["Add a fuel stop"]
}
