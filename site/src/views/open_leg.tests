import test_tabs { css }
import ../browsing { open_with, seated, totals }
import ../fixtures { di, in_trainer, outward, usual_crews, weekend }
import ../sheet { Sheet }
import ../tour { Leg, LegId, PilotId }

with test_tabs

test "a saved pin that names a stranger gives a reason, and can be taken off" {
  var tour = weekend
  tour.legs[0].pins = [in_trainer(di, [PilotId(99)])]
  tab = open_with(Sheet(tour, [none, usual_crews]))
  expect tab.texts(css(".why p"))
    == ["A pilot or an aircraft is pinned twice, or is pinned but isn't on the tour."]

  tab.click("Unpin Di and Someone who has left")
  expect seated(tab, 1).size == 4
}

test "a leg that's too heavy offers a distance, and says that its pins weren't counted" {
  // These are the figures that obstacles.tests works out by hand.
  var tour = weekend
  tour.club.aircraft[0].allowance = 210
  tour.legs[0].distance = 180
  tour.legs[0].pins = [usual_crews[1]]
  tab = open_with(Sheet(tour, [none, none]))
  expect tab.texts(css("#leg-1 .why p")) == [
    "With fuel and reserve aboard, even the best seating leaves an aircraft 10 kg too heavy.",
    "A leg of up to 120 nm would work, leaving its pins aside.",
  ]
}

test "a leg that a file leaves open for no reason says so, and a reshuffle fills it" {
  tab = open_with(Sheet(weekend, [none, usual_crews]))
  expect tab.texts(css(".why p")) == ["It can be flown. Reshuffle to fill it in."]
  tab.click("Reshuffle")
  expect seated(tab, 1).size == 4
  tab.press("control+z")
  expect seated(tab, 1).is_empty()
}

test "taking a pin off an open leg says if that has changed other legs' crews" {
  var tour = weekend
  tour.legs.push(Leg { ..outward, id: LegId(23), distance: 400, pins: [usual_crews[1]] })
  tab = open_with(Sheet(tour, [usual_crews, usual_crews, none]))
  tab.click("Unpin Di and Ann")
  expect totals(tab) != "0 90 0 120"
  expect tab.count(css(".toast"), showing: "new crews.") == 1
}
