import test_tabs { css }
import ../browsing { open_weekend, open_with }
import ../fixtures { usual_crews, weekend }
import ../sheet { Sheet }

with test_tabs

test "a larger reserve takes more fuel, and opens a leg that can't keep it" {
  tab = open_weekend()
  tab.type("Fuel reserve on landing", "164")
  tab.press("enter")
  expect tab.texts(css("#leg-2 .fuel")) == ["97 L with reserve", "68 L with reserve"]
  expect tab.is_visible("Trainer needs 82 L with the reserve, and its tanks hold 80 L.")
}

test "a reserve that makes no sense is turned down" {
  tab = open_weekend()
  tab.type("Fuel reserve on landing", each("", "-5", "lots", "999"))
  tab.press("tab")
  expect tab.is_visible("40 min reserve") and tab.is_disabled("Undo")
  expect tab.value("Fuel reserve on landing") == "40"
}

test "a click that sets the reserve doesn't pin a crew that she hasn't seen" {
  tab = open_with(Sheet(weekend, [usual_crews, usual_crews]))
  tab.type("Fuel reserve on landing", "41")
  tab.click("Pin the crew of Tourer on leg 1")
  expect tab.texts(css("#leg-1 .livery-0 .name")) != ["Bob", "Cy"]
  expect tab.count(css(".pinned")) == 0
}

test "whichever Pin she goes on to, it pins the crew that she saw, or nothing if that has gone" {
  tab = open_with(Sheet(weekend, [usual_crews, usual_crews]))
  box = "#leg-{each(1, 2)} .livery-{each(0, 1)}"
  seen = tab.texts(css("{box} .name"))
  tab.type("Fuel reserve on landing", each("40", "41"))
  if each(false, true) { tab.tap(css("{box} .pin")) } else { tab.click(css("{box} .pin")) }

  pinned = tab.texts(css(".pinned .name"))
  expect if tab.texts(css("{box} .name")) == seen { pinned == seen } else { pinned.is_empty() }
}
