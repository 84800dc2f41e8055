import json
import test_tabs { css, open_tab }
import ../browsing { open_file, open_with, seated, totals }
import ../fixtures { ann, cy, di, in_trainer, outward, usual_crews, weekend }
import ../sample { island_week }
import ../sheet { Sheet }
import ../tour { Crew, Leg, LegId, PilotId }

with test_tabs

test "a saved pin that names a stranger gives a reason, and can be taken off" {
  var tour = weekend
  tour.legs[0].pins = [in_trainer(di, [PilotId(99)])]
  tab = open_with(Sheet(tour, [none, usual_crews]))
  expect tab.texts(css(".why p"))
    == ["A pilot or an aircraft is pinned twice, or is pinned but isn't on the tour."]

  tab.click("Unpin Di and Someone who has left")
  expect seated(tab, 1).size == 4
}

test "a leg that's too heavy offers a distance, and says that its pins weren't counted" {
  // These are the figures that obstacles.tests works out by hand.
  var tour = weekend
  tour.club.aircraft[0].allowance = 210
  tour.legs[0].distance = 180
  tour.legs[0].pins = [usual_crews[1]]
  tab = open_with(Sheet(tour, [none, none]))
  expect tab.texts(css("#leg-1 .why p")) == [
    "With fuel and reserve aboard, even the best seating leaves an aircraft 10 kg too heavy.",
    "A leg of up to 120 nm would work, leaving its pins aside.",
  ]
}

test "a leg that a file leaves open for no reason says so, and a reshuffle fills it" {
  tab = open_with(Sheet(weekend, [none, usual_crews]))
  expect tab.texts(css(".why p")) == ["It can be flown. Reshuffle to fill it in."]
  tab.click("Reshuffle")
  expect seated(tab, 1).size == 4
  tab.press("control+z")
  expect seated(tab, 1).is_empty()
}

test "taking a pin off an open leg says if that has changed other legs' crews" {
  var tour = weekend
  tour.legs.push(Leg { ..outward, id: LegId(23), distance: 400, pins: [usual_crews[1]] })
  tab = open_with(Sheet(tour, [usual_crews, usual_crews, none]))
  tab.click("Unpin Di and Ann")
  expect totals(tab) != "0 90 0 120"
  expect tab.count(css(".toast"), showing: "new crews.") == 1
}

// If two rows shared a key, `stet test` would print a note about it here.
test "either crew can be unpinned, if a file pins one aircraft twice" {
  set_time_limit(120s)
  var tour = island_week
  pipit = tour.club.aircraft[2].id
  tour.legs[0].pins = [2, 3].map(at => Crew { aircraft: pipit, pilot: tour.club.pilots[at].id })
  tab = open_tab("/")
  open_file(tab, json.encode(Sheet(copy tour, tour.legs.map(_ => none))).bytes)
  expect tab.texts(css("#leg-1 button")) == ["Unpin Carys", "Unpin Dev"]

  (unpinned, kept) = each(("Dev", "Carys"), ("Carys", "Dev"))
  tab.click("Unpin {unpinned}")
  expect seated(tab, 1).size == 8 and tab.texts(css("#leg-1 .livery-2.pinned .name")) == [kept]
}

test "an Unpin button keeps to its crew when another pin on that aircraft goes" {
  var tour = weekend
  tour.legs[0].pins = [ann, cy, di].map(pilot => in_trainer(pilot, []))
  tab = open_with(Sheet(tour, [none, usual_crews]))
  tab.focus("Unpin Cy")
  open_tab("/").click("Unpin Ann")
  tab.press("enter")
  expect tab.texts(css("#leg-1 .pinned .name")) == ["Di"]
}
