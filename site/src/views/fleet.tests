import test_tabs { css, open_tab }
import ../browsing { cells, open_weekend, perform }

with test_tabs

test "a new aircraft is listed, and flown on every leg by someone who may" {
  tab = open_weekend()
  tab.click("Aircraft")
  tab.click("Add an aircraft")
  tab.type("Name or call sign", "Racer")
  tab.type("Seats, with the pilot's", "1")
  tab.type("Cruise speed (kt)", "180")
  tab.type("Fuel burn (L/h)", "60")
  tab.type("Usable fuel (L)", "110")
  tab.type("Carrying allowance (kg)", "170")
  tab.click(css("dialog label", text: "Bob"))
  tab.click("Save")
  expect tab.texts(css("tbody tr:last-child > *"))[..6] == ["Racer", "1", "180", "60", "110", "170"]

  // On the first leg it needs 80 L, which is 58 kg, and on the second 60 L, which is 44.
  tab.click("Crew sheet")
  expect tab.texts(css(".livery-2 .name")) == ["Bob", "Bob"]
  expect tab.texts(css(".livery-2 .spare")) == ["12 kg to spare", "26 kg to spare"]
}

test "a form that's saved untouched, or left half filled, changes nothing" {
  tab = open_weekend()
  tab.click("Aircraft")
  tab.click("Edit Trainer")
  tab.type("Cruise speed (kt)", "200")
  tab.press("escape")
  tab.click("Edit Trainer")
  tab.click("Save")
  expect cells(tab, 3) == "120, 90" and tab.is_disabled("Undo")
}

test "without the big aircraft, every leg is open for want of seats" {
  tab = open_weekend()
  tab.click("Aircraft")
  tab.click("Remove Tourer")
  tab.click("Crew sheet")
  expect tab.count(css(".why p", text: "The tour has 4 pilots and only 2 seats.")) == 2
}

test "a standard fill starts blank, and is listed and kept until it's cleared" {
  tab = open_weekend()
  perform(tab, "Aircraft; Add an aircraft")
  expect tab.value("Standard fill (L)") == ""

  perform(tab, "Cancel; Edit Trainer; Standard fill (L)= 60 ; Save")
  expect tab.texts(css("thead th"))[6] == "Standard fill (L)" and cells(tab, 7) == ", 60"

  tab.click("Edit Trainer")
  tab.type("Name or call sign", "Cub")
  tab.click("Save")
  expect cells(tab, 7) == ", 60"

  tab.click("Edit Cub")
  tab.type("Standard fill (L)", " ")
  tab.click("Save")
  expect cells(tab, 7) == ", "
}

test "a standard fill isn't saved while the usable fuel is missing" {
  tab = open_weekend()
  perform(tab, "Aircraft; Edit Trainer; Usable fuel (L)=; Standard fill (L)=full")
  expect tab.is_visible(
    "The standard fill has to be blank, or a whole number from 1 to the usable fuel."
  )

  perform(tab, "Standard fill (L)=60; Save; Cancel")
  expect cells(tab, 7) == ", " and tab.is_disabled("Undo")
}

test "an aircraft can't take another's name, but can take its own in other capitals" {
  set_time_limit(120s)
  tab = open_tab("/")
  before = tab.texts(css(".seat .name"))
  perform(tab, "Aircraft; Edit Kestrel; Name or call sign= heron ")
  expect tab.is_visible("There's already an aircraft called Heron.") and tab.is_disabled("Save")

  perform(tab, "Name or call sign=KESTREL; Save")
  expect cells(tab, 1) == "Heron, KESTREL, Pipit"
  tab.click("Crew sheet")
  expect tab.texts(css(".seat .name")) == before
}
