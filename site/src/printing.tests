// What's on paper, when the sheet or a pilot's card is printed.
import test_tabs { css }
import ./browsing { open_weekend, open_with, perform }
import ./fixtures { half_flown_sheet, standard_fill_sheet, usual_crews, weekend, weekend_sheet }
import ./sheet { Sheet }

with test_tabs

test "a printout has the crews, the reserve and the draft label, and no controls" {
  tab = open_weekend()
  expect tab.is_visible("Reshuffle")
  tab.set_printing(true)
  expect tab.is_visible("Draft for each pilot's own checks") and tab.is_visible("40 min reserve")
  expect tab.is_visible("74 kg to spare") and not tab.is_visible("Reshuffle")
}

test "a printout has just the sheet or the card, whatever she was in the middle of" {
  var tour = weekend
  tour.legs[1].distance = 400
  tour.legs[1].pins = [usual_crews[1]]
  tab = open_with(Sheet(tour, [usual_crews, none]))
  if each(false, true) {
    tab.click("Ann, riding in Trainer on leg 1")
    tab.click("Di, flying Trainer on leg 1")
  }

  is_card = each(false, true)
  if is_card { tab.click("Di's tour") }
  tab.set_printing(true)

  expect tab.texts(css("button:not(.seat, .who), .dock, .change")).is_empty()
  expect tab.texts(css(".seat .name, .why strong")).size == if is_card { 0 } else { 5 }
  if is_card { expect tab.texts(css("body")) == tab.texts(css("dialog")) }
}

test "whatever is printed has every warning that's at the foot of the page" {
  set_time_limit(120s)
  tab = open_with(each(weekend_sheet(), standard_fill_sheet(), half_flown_sheet()))
  if each(false, true) { perform(tab, "Pilots; Remove Ann; Crew sheet") }

  // Its last sentence is about the sample, and not about flying.
  foot = tab.texts(css("main ~ footer")).join(" ")
  warnings = foot.cut_text(" The sample's").0.split_text(". ").list()
  expect warnings.size >= 3

  cards = tab.count(css(".who"))
  for card in 0..=cards {
    if card > 0 { tab.click(css(".share:nth-child({card}) .who")) }
    tab.set_printing(true)
    for warning in warnings { expect tab.has_text(css("body"), warning) }
    tab.set_printing(false)
    if card > 0 { tab.click("Close") }
  }
}
