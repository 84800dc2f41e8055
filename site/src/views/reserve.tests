import test_tabs { BrowserTab, css, open_tab, wait }
import ../browsing { enter_reserve, open_weekend, open_with, perform, saved_sheet }
import ../fixtures { usual_crews, weekend }
import ../sheet { Sheet }

with test_tabs

test "a larger reserve takes more fuel, and opens a leg that can't keep it" {
  tab = open_weekend()
  tab.type("Fuel reserve on landing", "164")
  tab.press("enter")
  expect tab.texts(css("#leg-2 .fuel")) == ["97 L with reserve", "68 L with reserve"]
  expect tab.is_visible("Trainer needs 82 L with the reserve, and its tanks hold 80 L.")
}

test "a reserve that makes no sense is turned down" {
  tab = open_weekend()
  tab.type("Fuel reserve on landing", each("", "-5", "lots", "999"))
  tab.press("tab")
  expect tab.is_visible("40 min reserve") and tab.is_disabled("Undo")
  expect tab.value("Fuel reserve on landing") == "40"
}

fn refusal(reserve: Int) -> Text {
  "Enter a whole number from 0 to 240. The reserve is still {reserve} min."
}

test "a refused reserve says what's wanted and which reserve counts, until one is accepted" {
  set_time_limit(120s)
  tab = open_tab("/")
  enter_reserve(tab, "60")
  before = saved_sheet(tab)
  enter_reserve(tab, each("75 min", "7.5", "241", ""))
  expect tab.is_visible(refusal(60)) and saved_sheet(tab) == before

  enter_reserve(tab, "75")
  expect tab.is_visible("75 min reserve") and not tab.has_text(css("body"), "Enter a whole number")

  // The only steps to undo are the 75 and the 60.
  for _ in 0..2 { tab.click("Undo") }
  expect tab.is_visible("45 min reserve") and tab.is_disabled("Undo")
}

// Each entry, with the reserve that it sets. A field reads other scripts' digits too.
const entries: List<(Text, Int?)> = [
  ("0", 0), ("-1", none), ("240", 240), ("241", none), (" 60 ", 60), ("60 min", none), ("+61", 61),
  ("", none), (" ", none), ("062", 62), ("62.0", none), ("62", 62), ("6 3", none), ("6e1", none),
  ("٦٤", 64), ("1,00", none), ("６５", 65), ("99999999999999999999", none), ("−0", 0),
]

test "however an entry is ended, it sets the reserve or she's told the one that's in force" {
  set_time_limit(120s)
  tab = open_weekend()
  ending = each(0..3)
  var in_force = 40
  for (entry, accepted) in entries {
    tab.type("Fuel reserve on landing", entry)
    match ending {
      0 => tab.press("enter")
      1 => tab.press("tab")
      else => tab.click("Legs")
    }

    in_force = accepted else in_force
    wait(1m)
    expect tab.count(css(".toast, #notices")) == if accepted is none { 1 } else { 0 }
    expect tab.is_visible(refusal(in_force)) == (accepted is none)

    tab.click("Crew sheet")
    expect tab.is_visible("{in_force} min reserve")
  }
}

test "a refusal doesn't outlast the reserve that it names" {
  tab = open_weekend()
  enter_reserve(tab, "60")
  enter_reserve(tab, "lots")
  tab.click(each("Crew sheet", "Legs"))
  expect tab.is_visible(refusal(60))

  if each(false, true) { tab.click("Undo") } else { enter_reserve(open_tab("/"), "40") }
  expect not tab.has_text(css("body"), "The reserve is still")
  tab.click("Crew sheet")
  expect tab.value("Fuel reserve on landing") == "40"
}

test "a refusal leaves the field in sight, leads back to it, and isn't printed" {
  set_time_limit(120s)
  tab = open_tab("/")
  tab.resize(1280, 760)
  enter_reserve(tab, "lots")
  expect not tab.bounding_box(css(".toast")).overlaps(tab.bounding_box(css(".reserve-field")))

  tab.set_printing(true)
  expect not tab.is_visible(refusal(45))
  tab.set_printing(false)

  perform(tab, "Legs; Try again")
  expect tab.is_focused("Fuel reserve on landing") and not tab.is_visible(refusal(45))

  enter_reserve(tab, "lots")
  expect tab.is_visible(refusal(45))
}

test "a click that sets the reserve doesn't pin a crew that she hasn't seen" {
  tab = open_with(Sheet(weekend, [usual_crews, usual_crews]))
  tab.type("Fuel reserve on landing", "41")
  tab.click("Pin the crew of Tourer on leg 1")
  expect tab.texts(css("#leg-1 .livery-0 .name")) != ["Bob", "Cy"]
  expect tab.count(css(".pinned")) == 0
}

test "whichever Pin she goes on to, it pins the crew that she saw, or nothing if that has gone" {
  tab = open_with(Sheet(weekend, [usual_crews, usual_crews]))
  box = "#leg-{each(1, 2)} .livery-{each(0, 1)}"
  seen = tab.texts(css("{box} .name"))
  tab.type("Fuel reserve on landing", each("40", "41"))
  if each(false, true) { tab.tap(css("{box} .pin")) } else { tab.click(css("{box} .pin")) }

  pinned = tab.texts(css(".pinned .name"))
  expect if tab.texts(css("{box} .name")) == seen { pinned == seen } else { pinned.is_empty() }
}
