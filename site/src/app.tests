// What has to hold on every screen.
import test_tabs { css, open_tab }
import ./browsing { open_weekend, open_with, seated }
import ./fixtures { half_flown_sheet }

with test_tabs

test "the page opens on a filled sample, labeled as a draft" {
  tab = open_tab("/")
  expect tab.texts(css(".stamp")) == ["Draft for each pilot's own checks"]
  for leg in [1, 2, 3, 4, 5, 6, 8, 9] {
    expect seated(tab, leg).sorted().join(" ")
      == "Amara Bernard Carys Dev Elspeth Fergus Greta Hiro"
  }
}

// A flight in the chart is let off, since its pilot's card has the same figures.
test "whatever has a tooltip can take the keyboard's focus" {
  tab = open_weekend()
  tab.click(Screen.all[each(0..4)].label)
  expect tab.count(css("[data-tip]")) > 0
  expect tab.count(css("[data-tip]:not(button, [tabindex='0'], .flight)")) == 0
}

test "every screen fits a phone" {
  set_time_limit(120s)
  tab = open_tab("/")
  tab.resize(360, 740)
  for screen in Screen.all {
    tab.click(screen.label)
    expect not tab.overflows_horizontally(css("html"))
  }
}

test "a tour that's under way fits a phone, and prints as a draft with no controls" {
  set_time_limit(120s)
  tab = open_with(half_flown_sheet())
  tab.resize(320, 640)
  for label in ["Pilots", "Remove Di", "Legs", "Crew sheet", "Correct the minutes, leg 1"] {
    tab.click(label)
    expect not tab.overflows_horizontally(css("html, dialog"))
  }

  tab.click("Cancel")
  tab.set_printing(true)
  expect tab.texts(css("button:not(.seat, .who)")).is_empty()
  for text in ["Draft for each pilot's own checks", "Flown", "Has left", "95 flown, 0 to come"] {
    expect tab.is_visible(text)
  }
}

test "clicking and typing at random never breaks a tour that's under way" {
  set_time_limit(120s)
  tab = open_with(half_flown_sheet())
  tab.click(Screen.all[each(0..4)].label)
  tab.run_random_steps(40)
}

test "clicking and typing at random never breaks the page" {
  set_time_limit(120s)
  tab = open_weekend()
  tab.click(Screen.all[each(0..4)].label)
  tab.run_random_steps(40)
}
