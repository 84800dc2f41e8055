import test_tabs { css, open_tab }
import ../browsing { cells, open_weekend, open_with }
import ../fixtures { outward, weekend }
import ../planner
import ../tour { Leg, LegId, Tour }

with test_tabs

test "a pilot's card has their seat and figures for each leg" {
  tab = open_weekend()
  tab.click("Di's tour")
  expect tab.texts(css("dialog hgroup p")) == ["80 min at the controls · Weekend"]
  expect cells(tab, 1) == "1. Home to Away, 2. Away to Home"
  expect cells(tab, 2) == "Flying Trainer, Riding in Tourer"
  expect cells(tab, 3) == "Ann, Cy and Bob"
  expect cells(tab, 4) == "80, "
  expect cells(tab, 5) == "40, 35" and cells(tab, 6) == "20, 14"
  expect tab.is_visible("This is a draft for your own checks.")
}

test "a card names the legs that are open" {
  tab = open_tab("/")
  tab.click("Hiro's tour")
  expect tab.is_visible("Leg 7, Northwick to Abbey Sands, is still open.")
}

test "a card has every leg of the longest tour" {
  legs = List.filled_by(max_legs, at => Leg { ..outward, id: LegId(at) })
  tab = open_with(planner.deal(Tour { ..weekend, legs }, 0))
  tab.click("Di's tour")
  expect tab.count(css("tbody tr")) == 30
}

test "a card is printed without the crew sheet behind it" {
  tab = open_weekend()
  tab.click("Di's tour")
  tab.set_printing(true)
  expect tab.texts(css("dialog h2")) == ["Di's tour"]
  expect tab.texts(css(".legs h2")).is_empty()
}
