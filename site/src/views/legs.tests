import test_tabs { css, open_tab }
import ../browsing { open_weekend, open_with, perform, saved_sheet, seated, totals }
import ../fixtures { half_flown_sheet, outward_record }

with test_tabs

test "a new leg starts where the last one ended, and is filled in" {
  tab = open_weekend()
  tab.click("Legs")
  tab.click("Add a leg")
  expect tab.value("From") == "Home"
  tab.type("To", "Coast")
  tab.type("Distance (nm)", "30")
  tab.click("Save")
  expect tab.texts(css(".route small")) == ["Sat · 120 nm", "Sun · 60 nm", "30 nm"]
  expect tab.is_visible("210 nm in all. Drag a leg to change the order.")
  tab.click("Crew sheet")
  expect tab.texts(css("#leg-3 .time")) == ["15 min", "20 min"]
}

test "a pin stays with its leg when that's changed, and when another is removed" {
  tab = open_weekend()
  tab.click("Pin the crew of Tourer on leg 2")
  tab.click("Legs")
  tab.click("Edit Away to Home")
  tab.type("Distance (nm)", "70")
  tab.click("Save")
  tab.click("Remove Home to Away")
  tab.click("Crew sheet")
  expect tab.texts(css("#leg-1 .pinned .name")) == ["Cy", "Bob", "Di"]
}

test "crews move with their legs" {
  tab = open_weekend()
  tab.click("Legs")
  tab.press_in(css(".setup li:first-child > button"), "space")
  tab.press("down")
  tab.press("space")
  tab.click("Crew sheet")
  expect tab.texts(css(".legs h2")) == ["Away to Home", "Home to Away"]
  expect seated(tab, 2) == ["Bob", "Cy", "Di", "Ann"] and totals(tab) == "40 60 30 80"
}

test "a fuel stop mends the sample's open leg" {
  tab = open_tab("/")
  tab.click("Add a fuel stop")
  tab.type("Stop at", "Moor End")
  tab.type("From Northwick (nm)", "134")
  tab.type("On to Abbey Sands (nm)", "140")
  tab.click("Save")
  expect tab.texts(css("#leg-7 > header > *")) == ["7", "Northwick to Moor End", "Fri · 134 nm"]
  expect tab.texts(css("#leg-8 > header > *")) == ["8", "Moor End to Abbey Sands", "Fri · 140 nm"]
  expect tab.count(css(".why")) == 0 and seated(tab, 8).size == 8
}

test "a fuel stop is refused if its distances add up to less than the leg" {
  set_time_limit(120s)
  tab = open_tab("/")
  perform(tab, "Add a fuel stop; Stop at=Moor End")
  for (to_stop, onward, sum) in [(13, 134, 147), (134, 133, 267)] {
    perform(tab, "From Northwick (nm)={to_stop}; On to Abbey Sands (nm)={onward}")
    tab.press("enter")
    expect tab.texts(css("dialog [role=alert]"))
      == ["These add up to {sum} nm, but the leg is 268 nm. A stop can't make it shorter."]
    expect tab.is_disabled("Save") and tab.stored(:local, "crew-sheet") is none
  }

  perform(tab, "On to Abbey Sands (nm)=134; Save")
  for leg in [7, 8] {
    expect tab.texts(css("#leg-{leg} .livery-2 :is(.time, .fuel)"))
      == ["88 min", "47 L with reserve"]
  }

  tab.click("Undo")
  expect tab.is_disabled("Undo")
  perform(tab, "Add a fuel stop; Stop at=Moor End")
  perform(tab, "From Northwick (nm)=20; On to Abbey Sands (nm)=260; Save")
  expect seated(tab, 7).size == 8 and tab.texts(css("#leg-8 .why strong")) == ["Left open"]
}

test "a leg that doesn't start where the last one ended is pointed out" {
  tab = open_tab("/")
  tab.click("Legs")
  tab.click("Remove Saltmarsh to Crow's Fell")
  expect tab.texts(css(".route .warning")) == ["The leg before this ends at Saltmarsh."]
}

test "a fuel stop isn't saved with a distance that she never gave" {
  tab = open_tab("/")
  tab.click("Add a fuel stop")
  tab.type("Stop at", "Moor End")
  tab.type("From Northwick (nm)", "20")
  tab.click("Save")
  expect tab.texts(css("#leg-8 > header > *")) == ["8", "Abbey Sands to Windrush", "Sat · 163 nm"]
}

test "a flown leg is labeled in the list, where it can't be removed or given a new distance" {
  tab = open_with(half_flown_sheet())
  tab.click("Legs")
  expect tab.texts(css("li:first-child .badge")) == ["Flown"] and tab.count(css(".badge")) == 1
  expect tab.is_visible("Remove Away to Home") and not tab.is_visible("Remove Home to Away")

  tab.click("Edit Home to Away")
  expect tab.is_disabled("Distance (nm)")
  perform(tab, "From=Base; Day (optional)=Fri; Save; Crew sheet")
  expect tab.texts(css("#leg-1 > header > *")) == ["1", "Base to Away", "Fri · 120 nm", "Flown"]
  expect saved_sheet(tab).tour.legs[0].record == outward_record and totals(tab) == "40 65 30 95"
}

test "a record moves with its leg" {
  tab = open_with(half_flown_sheet())
  tab.click("Legs")
  tab.press_in(css(".setup li:first-child > button"), "space")
  tab.press("down")
  tab.press("space")
  expect saved_sheet(tab).tour.legs == half_flown_sheet().tour.legs.reversed()
  tab.click("Crew sheet")
  expect tab.is_visible("Unmark, leg 2") and totals(tab) == "40 65 30 95"
}
