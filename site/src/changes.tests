import test_tabs { css }
import ./browsing { crews, open_with, perform }
import ./fixtures { outward, usual_crews, weekend }
import ./tour { Leg, LegId }

with test_tabs

// Each way to change a figure or a pin, as the controls to click, with `field=text` for typing.
const revisions: List<Text> = [
  "Unpin Di and Ann",
  "Fuel reserve on landing=41; Legs",
  "Add a fuel stop; Stop at=Moor; From Home (nm)=200; On to Far (nm)=200; Save",
  "Legs; Edit Home to Far; Distance (nm)=50; Save",
  "Legs; Remove Home to Far",
  "Aircraft; Edit Tourer; Usable fuel (L)=151; Save",
  "Aircraft; Remove Trainer",
  "Pilots; Edit Cy; Weight with bag (kg)=80; Save",
  "Pilots; Bob may fly Trainer",
  "Pilots; Remove Cy",
]

test "whatever shares the flying out again says how many legs have new crews" {
  var tour = weekend
  tour.club.aircraft[0].allowance = 400
  tour.legs.push(Leg { ..outward, id: LegId(23), to: "Far", distance: 400, pins: [usual_crews[1]] })
  tab = open_with(Sheet(tour, [usual_crews, usual_crews, none]))
  before = List.filled_by(4, at => crews(tab, at + 1))

  perform(tab, revisions[each(0..revisions.size)])
  tab.click("Crew sheet")
  changed =
    [1, 2, 3, 4].count(leg => not crews(tab, leg).is_empty() and crews(tab, leg) != before[leg - 1])
  expect tab.count(css(".toast"), showing: "{changed.with_noun("leg has", "legs have")} new crews.")
    == 1
}
