import json
import test_tabs { css, open_tab }
import ../browsing {
  enter_minutes, enter_reserve, open_weekend, open_with, perform, saved_sheet, seated,
}
import ../fixtures { half_flown_sheet, tourer, usual_crews, weekend }
import ../planner
import ../sheet { Sheet }
import ../tour { Aircraft, AircraftId, Club, Record }

with test_tabs

test "marking starts from the planned minutes, and a correction from the real ones" {
  tab = open_weekend()
  tab.click("Mark as flown, leg 1")
  expect [tab.value("Tourer (min)"), tab.value("Trainer (min)")] == ["60", "80"]
  expect tab.texts(css("dialog small"))
    == ["Bob at the controls, 60 min planned", "Di at the controls, 80 min planned"]
  tab.click("Cancel")
  expect tab.is_disabled("Undo")

  enter_minutes(tab, "Mark as flown, leg 1", [("Tourer", 65), ("Trainer", 95)])
  expect saved_sheet(tab) == half_flown_sheet()
  expect tab.texts(css("#leg-1 .time")) == ["65 min flown, 60 planned", "95 min flown, 80 planned"]
  tab.click("Correct the minutes, leg 1")
  expect [tab.value("Tourer (min)"), tab.value("Trainer (min)")] == ["65", "95"]
}

test "marking, correcting and unmarking each say how many legs have new crews, and are one step" {
  tab = open_with(Sheet(weekend, [usual_crews, usual_crews]))
  enter_minutes(tab, "Mark as flown, leg 1", [])
  expect tab.is_visible("Marked leg 1 as flown. 1 leg has new crews.")
  marked = saved_sheet(tab)
  enter_minutes(tab, "Correct the minutes, leg 1", [("Tourer", 61)])
  expect tab.is_visible("Corrected leg 1. No legs have new crews.")
  corrected = saved_sheet(tab)
  tab.click("Unmark, leg 1")
  expect tab.is_visible("Unmarked leg 1. No legs have new crews.")

  for earlier in [corrected, marked, Sheet(weekend, [usual_crews, usual_crews])] {
    tab.click("Undo")
    expect saved_sheet(tab) == earlier
  }
}

test "a flown leg says so, and offers no swap or pin" {
  tab = open_with(half_flown_sheet())
  expect tab.texts(css("#leg-1 .badge")) == ["Flown"] and tab.count(css("#leg-2 .badge")) == 0
  expect tab.texts(css("#leg-1 button")) == ["Unmark", "Correct the minutes"]
  expect seated(tab, 1) == ["Bob", "Cy", "Di", "Ann"] and tab.count(css("#leg-1 .vacant")) == 2
  expect tab.count(css("aside .warning")) == 0
}

test "a flown leg keeps its loads, and gives its reserve only while that isn't today's" {
  tab = open_with(half_flown_sheet())
  expect tab.count(css(".own-reserve")) == 0
  enter_reserve(tab, "200")
  expect tab.has_text(css(".toast"), "The reserve is now 200 min. 1 leg is open.")
  expect tab.texts(css(".own-reserve")) == ["Its reserve was 40 min."]
  expect tab.texts(css("#leg-1 footer"))
    == ["50 L with reserve 74 kg to spare", "40 L with reserve 20 kg to spare"]
  expect tab.attribute(css("#leg-1 .livery-0 .gauge"), "aria-label")
    == "Crew 190 kg + leg fuel 22 kg + reserve 14 kg, of 300 kg"
}

test "a pin that involves someone who has gone is taken away when its leg is unmarked" {
  tab = open_weekend()
  perform(tab, "Pin the crew of Tourer on leg 1; Pin the crew of Trainer on leg 1")
  enter_minutes(tab, "Mark as flown, leg 1", [])
  perform(tab, "Pilots; Remove Di; Crew sheet")
  expect not tab.has_text(css(".toasts"), "pinned")

  tab.click("Unmark, leg 1")
  expect tab.has_text(css(".toasts"), "Unmarked leg 1. That took away 1 pinned crew.")
  expect tab.texts(css(".pinned .name")) == ["Bob", "Cy"]
}

test "an aircraft has one color on every leg, and one that has gone has no other's" {
  tab = open_with(half_flown_sheet())
  perform(tab, "Aircraft; Remove Tourer; Crew sheet")
  expect tab.texts(css("#leg-1 .livery-0 h3")) == ["Trainer"]
  expect tab.texts(css("#leg-1 .livery-5 h3")) == ["Tourer"]
}

test "a flown leg still shows, and can be corrected, when everyone and everything has gone" {
  tab = open_with(half_flown_sheet())
  perform(tab, "Aircraft; Remove Tourer; Remove Trainer; Pilots")
  if each(false, true) { perform(tab, "Remove Ann; Remove Bob; Remove Cy; Remove Di") }

  tab.click("Crew sheet")
  expect seated(tab, 1) == ["Bob", "Cy", "Di", "Ann"] and tab.is_visible("Add aircraft")
  expect not tab.is_visible("Mark as flown, leg 2")
  enter_minutes(tab, "Correct the minutes, leg 1", [("Trainer", 90)])
  expect tab.texts(css("#leg-1 .time strong")) == ["65 min flown", "90 min flown"]
}

test "the keyboard can mark and unmark a leg without losing its place" {
  tab = open_weekend()
  tab.press_in("Mark as flown, leg 2", "enter")
  expect tab.is_focused("Tourer (min)")
  tab.press("enter")
  expect tab.is_focused("Correct the minutes, leg 2")
  tab.press("shift+tab")
  tab.press("enter")
  expect tab.is_visible("Mark as flown, leg 2") and tab.is_focused(css("#leg-2"))
}

test "the form closes if another tab changes the tour, so that it can't mark crews she hasn't seen" {
  tab = open_weekend()
  tab.click("Mark as flown, leg 1")
  tab.type("Trainer (min)", "")
  other = open_tab("/")
  match each(0..4) {
    0 => enter_minutes(other, "Mark as flown, leg 1", [])
    1 => enter_reserve(other, "200")
    2 => {
      var bigger = weekend
      bigger.club.aircraft.push(Aircraft { ..tourer, id: AircraftId(3), name: "Third" })
      tab.store(:local, "crew-sheet", json.encode(planner.deal(bigger, 0)))
    }
    else => perform(other, "Aircraft; Remove Trainer")
  }

  expect not tab.is_visible("Save")
}

test "a flown leg's weights and minutes show in full, on any screen and on paper" {
  tab = open_with(half_flown_sheet())
  tab.set_printing(each(false, true))
  for width in [320, 500, 560, 820, 1280] {
    tab.resize(width, 800)
    expect tab.texts(css("#leg-1 .seat small")) == ["100 kg", "90 kg", "70 kg", "60 kg"]
    expect tab.is_visible("Flown") and tab.is_visible("65 min flown, 60 planned")
    expect not tab.overflows_horizontally(css("html, .box, .seat"))
  }
}

test "a file's flown leg that has nobody on it can still be unmarked" {
  var tour = weekend
  tour.legs[0].record = Record { club: Club {}, crews: [], minutes: [] }
  tab = open_with(Sheet(tour, [none, usual_crews]))
  tab.click("Unmark, leg 1")
  expect seated(tab, 1).size == 4
}
