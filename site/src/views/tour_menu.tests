import test_tabs { css, open_tab }
import ../browsing { enter_reserve, open_file, open_weekend, perform, pick, saved_sheet, totals }
import ../fixtures { weekend_sheet }

with test_tabs

test "renaming the tour leaves its crews alone" {
  tab = open_weekend()
  pick(tab, "Rename the tour…")
  tab.type("Title", "Spring hop")
  tab.click("Save")
  expect tab.texts(css("h1")) == ["Spring hop"] and totals(tab) == "40 60 30 80"
}

test "a renamed sample is no longer called one, and a change after an undo ends the redo" {
  set_time_limit(120s)
  tab = open_tab("/")
  perform(tab, "Tour; Rename the tour…; Title=Spring hop; Save")
  expect tab.texts(css("#top hgroup > *")) == ["Club tour crew sheet", "Spring hop"]

  tab.click("Undo")
  expect tab.has_text(css("#top hgroup"), "an invented sample") and not tab.is_disabled("Redo")
  tab.click("Pin the crew of Kestrel on leg 3")
  expect tab.is_disabled("Redo")
}

test "a new tour says what it still needs" {
  tab = open_weekend()
  pick(tab, "Start a new tour…")
  tab.type("Title", "Next year")
  keeps_club = each(true, false)
  if not keeps_club { tab.click("Keep the aircraft and pilots") }
  tab.click("Save")
  needs = if keeps_club { "Add legs" } else { "Add legs, Add aircraft, Add pilots" }
  expect tab.texts(css(".empty button")).join(", ") == needs

  tab.click("Add legs")
  expect tab.is_visible("There are no legs yet. Where does the tour go first?")
}

test "a new tour keeps the reserve, but the sample and a file bring their own" {
  set_time_limit(120s)
  tab = open_tab("/")
  enter_reserve(tab, "60")
  pick(tab, "Start a new tour…")
  tab.type("Title", "Next year")
  keeps_club = each(false, true)
  if not keeps_club { tab.click("Keep the aircraft and pilots") }
  tab.click("Save")

  started = copy saved_sheet(tab).tour
  expect started.club.reserve == 60 and started.legs.is_empty()
  expect (started.club.aircraft.size, started.club.pilots.size)
    == if keeps_club { (3, 8) } else { (0, 0) }

  for label in ["Undo", "Redo"] {
    tab.click(label)
    expect saved_sheet(tab).tour.club.reserve == 60
  }

  pick(tab, "Load the sample…")
  tab.click("Load it")
  expect tab.value("Fuel reserve on landing") == "45"
  open_file(tab, json.encode(weekend_sheet()).bytes)
  expect tab.value("Fuel reserve on landing") == "40"
}

test "a saved file opens in another browser, with its pins" {
  tab = open_weekend()
  tab.click("Pin the crew of Trainer on leg 1")
  pick(tab, "Save to a file")

  other = open_tab("/", browser: "phone")
  open_file(other, tab.downloads()[0].body)
  expect totals(other) == "40 60 30 80" and other.texts(css(".pinned .name")) == ["Di", "Ann"]
}

test "a file that's nonsense, or has an overweight crew, is refused" {
  tab = open_weekend()
  overweight = json.encode(weekend_sheet()).replace(`"weight":70`, `"weight":99`)
  open_file(tab, if each(true, false) { overweight.bytes } else { "hello".bytes })
  expect tab.is_visible("That isn't a crew sheet, or its crews break the rules.")
  tab.click("Cancel")
  expect tab.is_disabled("Undo")
}

test "the sample comes back after a question" {
  tab = open_weekend()
  pick(tab, "Load the sample…")
  tab.click("Load it")
  expect tab.texts(css("h1")) == ["Larkfield Flying Club's island week"]
}

test "the page says so if what it had saved can't be read" {
  tab = open_tab("/")
  tab.store(:local, "crew-sheet", "damaged")
  tab.reload()
  expect tab.is_visible(
    "The tour that was saved in this browser can't be read, so this is the sample."
  )
}
