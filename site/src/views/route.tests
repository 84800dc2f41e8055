import test_tabs { css, open_tab }
import ../browsing { open_weekend, open_with }
import ../fixtures { half_flown_sheet }

with test_tabs

test "the route has each airfield, and wider hops for longer legs" {
  tab = open_weekend()
  expect tab.texts(css(".place")) == ["Home", "Away", "Home"]
  expect tab.attribute("Home to Away, 120 nm", "style") == "flex-grow: 120;"
  expect tab.attribute("Away to Home, 60 nm", "style") == "flex-grow: 60;"
}

test "an open leg's hop says so, and leads to it from any screen" {
  tab = open_tab("/")
  tab.click("Pilots")
  expect tab.texts(css(".is-open .place")) == ["Northwick"]
  tab.click("Northwick to Abbey Sands, 268 nm, left open")
  expect tab.is_focused(css("#leg-7"))
}

test "a flown leg's hop says so, and has its own icon" {
  tab = open_with(half_flown_sheet())
  expect tab.texts(css(".is-flown .place")) == ["Home"] and tab.count(css(".is-open")) == 0
  expect tab.is_visible("Home to Away, 120 nm, flown") and tab.is_visible("Away to Home, 60 nm")
  expect tab.attribute(css(".is-flown path"), "d") == tab.attribute(css(".badge path"), "d")
  expect tab.attribute(css(".is-flown path"), "d")
    != tab.attribute(css(".hop:not(.is-flown) path"), "d")
}
