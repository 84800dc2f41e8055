import test_tabs { css, open_tab }
import ./browsing { crews, open_weekend, open_with, perform, seated, totals }
import ./fixtures { outward, usual_crews, weekend }
import ./tour { Leg, LegId }

with test_tabs

test "a reshuffle can be undone and redone" {
  tab = open_weekend()
  expect tab.is_disabled("Undo")
  tab.click("Reshuffle")
  reshuffled = seated(tab, 1) + seated(tab, 2)
  expect reshuffled != ["Bob", "Cy", "Di", "Ann", "Cy", "Bob", "Di", "Ann"]

  tab.click("Undo")
  expect seated(tab, 1) + seated(tab, 2) == ["Bob", "Cy", "Di", "Ann", "Cy", "Bob", "Di", "Ann"]
  tab.press("control+shift+z")
  expect seated(tab, 1) + seated(tab, 2) == reshuffled and tab.is_disabled("Redo")
}

test "a reshuffle evens out the minutes, and says by how much" {
  tab = open_with(Sheet(weekend, [usual_crews, usual_crews]))
  expect totals(tab) == "0 90 0 120"
  tab.click("Reshuffle")

  // The four flights of 30, 40, 60 and 80 minutes now go to four different pilots.
  expect tab.is_visible("Reshuffled. The gap is 50 min, and was 120.")
}

test "a pinned crew survives reshuffles and a reload" {
  set_time_limit(120s)
  tab = open_tab("/")
  crew = tab.texts(css("#leg-2 .livery-1 .name"))
  everyone = tab.texts(css(".seat .name"))
  tab.click("Pin the crew of Kestrel on leg 2")
  for _ in 0..3 {
    tab.click("Reshuffle")
    tab.reload()
    expect tab.texts(css("#leg-2 .livery-1.pinned .name")) == crew
    expect tab.texts(css(".seat .name")) != everyone
  }

  tab.click("Pin the crew of Kestrel on leg 2")
  expect tab.count(css(".pinned")) == 0
}

// Each way to change a figure or a pin, as the controls to click, with `field=text` for typing.
const revisions: List<Text> = [
  "Unpin Di and Ann",
  "Fuel reserve on landing=41; Legs",
  "Add a fuel stop; Stop at=Moor; From Home (nm)=200; On to Far (nm)=200; Save",
  "Legs; Edit Home to Far; Distance (nm)=50; Save",
  "Legs; Remove Home to Far",
  "Aircraft; Edit Tourer; Usable fuel (L)=151; Save",
  "Aircraft; Remove Trainer",
  "Pilots; Edit Cy; Weight with bag (kg)=80; Save",
  "Pilots; Bob may fly Trainer",
  "Pilots; Remove Cy",
]

test "whatever shares the flying out again says how many legs have new crews" {
  var tour = weekend
  tour.club.aircraft[0].allowance = 400
  tour.legs.push(Leg { ..outward, id: LegId(23), to: "Far", distance: 400, pins: [usual_crews[1]] })
  tab = open_with(Sheet(tour, [usual_crews, usual_crews, none]))
  before = List.filled_by(4, at => crews(tab, at + 1))

  perform(tab, revisions[each(0..revisions.size)])
  tab.click("Crew sheet")
  changed =
    [1, 2, 3, 4].count(leg => not crews(tab, leg).is_empty() and crews(tab, leg) != before[leg - 1])
  expect tab.count(css(".toast"), showing: "{changed.with_noun("leg has", "legs have")} new crews.")
    == 1
}
