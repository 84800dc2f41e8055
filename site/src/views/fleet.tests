import test_tabs { css }
import ../browsing { cells, open_weekend }

with test_tabs

test "a new aircraft is listed, and flown on every leg by someone who may" {
  tab = open_weekend()
  tab.click("Aircraft")
  tab.click("Add an aircraft")
  tab.type("Name or call sign", "Racer")
  tab.type("Seats, with the pilot's", "1")
  tab.type("Cruise speed (kt)", "180")
  tab.type("Fuel burn (L/h)", "60")
  tab.type("Usable fuel (L)", "110")
  tab.type("Carrying allowance (kg)", "170")
  tab.click(css("dialog label", text: "Bob"))
  tab.click("Save")
  expect tab.texts(css("tbody tr:last-child > *"))[..6] == ["Racer", "1", "180", "60", "110", "170"]

  // On the first leg it needs 80 L, which is 58 kg, and on the second 60 L, which is 44.
  tab.click("Crew sheet")
  expect tab.texts(css(".livery-2 .name")) == ["Bob", "Bob"]
  expect tab.texts(css(".livery-2 .spare")) == ["12 kg to spare", "26 kg to spare"]
}

test "a form that's saved untouched, or left half filled, changes nothing" {
  tab = open_weekend()
  tab.click("Aircraft")
  tab.click("Edit Trainer")
  tab.type("Cruise speed (kt)", "200")
  tab.press("escape")
  tab.click("Edit Trainer")
  tab.click("Save")
  expect cells(tab, 3) == "120, 90" and tab.is_disabled("Undo")
}

test "without the big aircraft, every leg is open for want of seats" {
  tab = open_weekend()
  tab.click("Aircraft")
  tab.click("Remove Tourer")
  tab.click("Crew sheet")
  expect tab.count(css(".why p", text: "The tour has 4 pilots and only 2 seats.")) == 2
}
