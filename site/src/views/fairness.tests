import test_tabs { css, open_tab }
import ../browsing { open_weekend, open_with, perform, totals }
import ../fixtures { half_flown_sheet, usual_crews, weekend }
import ../records
import ../sheet { Sheet }

with test_tabs

test "the chart shows each pilot's flights, and how far apart they are" {
  tab = open_weekend()
  expect tab.texts(css(".share .who")) == ["Ann", "Bob", "Cy", "Di"]
  expect totals(tab) == "40 60 30 80"
  expect tab.texts(css("aside dd")) == ["53 min", "50 min apart"]
  expect tab.texts(css(".flight")) == ["2", "1", "2", "1"]
  expect tab.attribute(css(".share:nth-child(1) .livery-1"), "style") == "width: 50%;"
  expect tab.attribute(css(".share:nth-child(2) .livery-0"), "style") == "width: 75%;"
  expect tab.attribute(css(".share:nth-child(2) i"), "style") == "left: 66.25%;"
  expect tab.attribute(css(".share:nth-child(3) .flight"), "data-tip")
    == "Away to Home in Tourer, 30 min"
  expect tab.count(css("aside .warning")) == 0
}

test "the chart says when it leaves out an open leg" {
  expect open_tab("/").texts(css("aside .warning")) == ["This leaves out 1 open leg."]
}

test "once anything is flown, each total is split into flown and to come" {
  expect open_weekend().count(css(".split-total, .flight.flown")) == 0

  tab = open_with(half_flown_sheet())
  expect totals(tab) == "40 65 30 95" and tab.texts(css("aside dd")) == ["58 min", "65 min apart"]
  expect tab.texts(css(".split-total"))
    == ["0 flown, 40 to come", "65 flown, 0 to come", "0 flown, 30 to come", "95 flown, 0 to come"]
  expect tab.texts(css(".flight.flown")) == ["1", "1"]
  expect tab.attribute(css(".share:nth-child(4) .flight"), "data-tip")
    == "Home to Away in Trainer, 95 min flown"
}

test "a bar has its flown blocks first, as wide as their real minutes" {
  sheet = Sheet(weekend, [usual_crews, usual_crews])
  tab = open_with(Sheet(records.marked(sheet, 1, [20, 120]), sheet.seatings))
  expect tab.texts(css(".share:nth-child(4) .flight")) == ["2", "1"]
  expect tab.attribute(css(".share:nth-child(4) .flown"), "style") == "width: 60%;"
}

test "someone who has left stays in the chart until no flown leg seats them" {
  tab = open_with(half_flown_sheet())
  perform(tab, "Pilots; Remove Ann; Crew sheet")

  // She only rode on the flown leg.
  expect tab.texts(css(".share .who")) == ["Bob", "Cy", "Di", "Ann"]
  expect tab.texts(css(".share:has(.has-left)")) == ["Ann 0 min Has left 0 flown, 0 to come"]
  tab.click("Unmark, leg 1")
  expect tab.texts(css(".share .who")) == ["Bob", "Cy", "Di"]
}

test "the longest bar fits even if it belongs to someone who has left" {
  tab = open_with(Sheet(records.corrected(half_flown_sheet().tour, 0, [65, 4000]), [none, none]))
  perform(tab, "Pilots; Remove Di; Crew sheet")
  expect tab.attribute(css(".share:last-child .flight"), "style") == "width: 100%;"
}
