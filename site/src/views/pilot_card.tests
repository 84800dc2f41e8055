import random
import test_tabs { css, open_tab }
import ../browsing { cells, enter_reserve, open_weekend, open_with, perform }
import ../fixtures { standard_fill_sheet, half_flown_sheet, outward, weekend, weekend_sheet }
import ../model
import ../planner
import ../sheet { Sheet }
import ../tour { Leg, LegId, Tour }

with test_tabs

test "a pilot's card has their seat and figures for each leg" {
  tab = open_weekend()
  tab.click("Di's tour")
  expect tab.texts(css("dialog hgroup p")) == ["80 min at the controls · Weekend"]
  expect cells(tab, 1) == "1. Home to Away Sat · 120 nm, 2. Away to Home Sun · 60 nm"
  expect cells(tab, 2) == "Flying Trainer, Riding in Tourer"
  expect cells(tab, 3) == "Ann, Cy at the controls, along with Bob"
  expect cells(tab, 4) == "80, "
  expect cells(tab, 5) == "40, 35" and cells(tab, 6) == "20, 14"
  expect tab.is_visible("This is a draft for your own checks.")
}

test "a card says which fuel is a standard fill, on a phone, a tablet and paper" {
  tab = open_with(standard_fill_sheet())
  (width, is_printing) = each((320, false), (768, false), (690, true))
  tab.resize(width, 800)
  tab.click("Di's tour")
  tab.set_printing(is_printing)

  [outward_row, homeward_row] = tab.texts(css("tbody tr")) else panic("there are two legs")
  expect not outward_row.contains("standard fill") and homeward_row.contains("54 standard fill")
  expect tab.has_text(css("dialog"), "a reserve of 40 min. A standard fill may leave more.")
  expect tab.bounding_boxes(css("tbody td")).all(box => box.x + box.width <= F64(width))
}

test "a card has all its warnings, on a phone and when it's printed alone" {
  set_time_limit(120s)
  tab = open_tab("/")
  (width, is_printing) = each((320, false), (690, true))
  tab.resize(width, 800)
  tab.click("Fergus's tour")
  tab.set_printing(is_printing)

  for warning in [
    "This is a draft for your own checks.",
    "still air, with a reserve of 45 min",
    "nothing added for taxi or climb",
    "weighed as avgas, at 0.72 kg a liter",
    "each leg starts with just the fuel that's shown",
    "Wind, balance and runways aren't checked.",
  ] {
    expect tab.has_text(css("dialog"), warning)
  }

  expect not tab.overflows_horizontally(css("dialog, dialog p"))
}

test "a card names the legs that are open" {
  tab = open_tab("/")
  tab.click("Hiro's tour")
  expect tab.is_visible("Leg 7, Northwick to Abbey Sands, is still open.")
  expect tab.texts(css("dialog p small")) == ["Fri · 268 nm"]
}

test "a card gives each leg's day, if it has one, its distance and who's at the controls" {
  set_time_limit(120s)
  tab = open_tab("/")
  tab.click("Amara's tour")
  expect tab.texts(css("tbody tr"))[..2].join("\n") == """
    1. Larkfield to Saltmarsh Mon · 96 nm Riding in Heron Fergus at the controls, along with Elspeth and Greta 57 33
    2. Saltmarsh to Crow's Fell Mon · 142 nm Flying Pipit Carys 93 49 28
    """

  perform(tab, "Close; Legs; Edit Larkfield to Saltmarsh")
  perform(tab, "Day (optional)=; Save; Crew sheet; Amara's tour")
  expect tab.texts(css("tbody small"))[..2].join(", ") == "96 nm, Mon · 142 nm"
}

test "none of that is cut off, on a phone, a tablet or paper" {
  var tour = weekend
  tour.legs[0].day =
    "Saturday 14 August, once the early fog has lifted from the far side of the field"
  tour.legs[1].day = " "
  tab = open_with(Sheet(copy tour, weekend_sheet().seatings))
  (width, is_printing) = each((320, false), (768, false), (690, true))
  tab.resize(width, 800)
  tab.click("Di's tour")
  tab.set_printing(is_printing)

  expect tab.texts(css("tbody small")) == ["{tour.legs[0].day} · 120 nm", "60 nm"]
  expect tab.is_visible("Cy at the controls, along with Bob")
  expect not tab.overflows_horizontally(css("dialog, tbody small"))
  expect tab.bounding_boxes(css("tbody td")).all(box => box.x + box.width <= F64(width))
}

test "every figure on a card is true of a random sheet" {
  set_time_limit(120s)
  var rng = random.new(each(0..12))
  club = model.random_club(edit rng, 3, 5)
  dealt = planner.deal(model.random_tour(edit rng, club, 4), 0)
  person = club.pilots[rng.below(5)]
  tab = open_with(dealt)
  tab.click("{person.name}'s tour")

  var flown = 0
  for at, leg in dealt.tour.legs {
    crews = dealt.seatings[at] else continue
    column = crews.find_where(it => it.has(person.id)) else panic("everyone has a seat")
    (aircraft, crew) = (club.aircraft[column], crews[column])
    is_flying = crew.pilot == person.id
    flown += 1

    [route, seat, company, minutes, liters, spare] =
      tab.texts(css("tbody tr:nth-child({flown}) > *")) else panic("a row has six cells")
    expect route == "{at + 1}. A to B {leg.distance} nm" and seat.ends_with(aircraft.name)
    expect club.pilots.all(it => company.contains(it.name) == (crew.has(it.id) and it != person))
    expect club.pilots.all(
      it => company.contains("{it.name} at the controls") == (it.id == crew.pilot and it != person)
    )
    expect minutes == if is_flying { "{model.minutes(aircraft, leg)}" } else { "" }
    expect liters == "{model.liters(club, aircraft, leg)}"
    expect spare == "{model.spare(club, aircraft, leg, crew)}"
  }

  expect tab.count(css("dialog small")) == 4 and tab.count(css("tbody small")) == flown
}

test "a card has every leg of the longest tour" {
  legs = List.filled_by(max_legs, at => Leg { ..outward, id: LegId(at) })
  tab = open_with(planner.deal(Tour { ..weekend, legs }, 0))
  tab.click("Di's tour")
  expect tab.count(css("tbody tr")) == 30
}

test "a card is printed without the crew sheet behind it" {
  tab = open_weekend()
  tab.click("Di's tour")
  tab.set_printing(true)
  expect tab.texts(css("dialog h2")) == ["Di's tour"]
  expect tab.texts(css(".legs h2")).is_empty()
}

test "a card gives a flown leg's real minutes and own figures, and splits the total" {
  tab = open_with(half_flown_sheet())
  tab.click("Di's tour")
  expect tab.texts(css("dialog hgroup p"))
    == ["95 min at the controls · Weekend", "95 flown, 0 to come"]
  expect cells(tab, 1) == "1. Home to Away Sat · 120 nm Flown, 2. Away to Home Sun · 60 nm"
  expect cells(tab, 4) == "95 80 planned, "
  expect tab.has_text(css("dialog"), "with a reserve of 40 min.")

  tab.click("Close")
  enter_reserve(tab, "10")
  tab.click("Di's tour")
  expect tab.texts(css("tbody tr"))[0]
    == "1. Home to Away Sat · 120 nm Flown Its reserve was 40 min. Flying Trainer Ann 95 80 planned 40 20"
  expect tab.has_text(
    css("dialog"),
    "with a reserve of 10 min, except where a flown leg gives its own.",
  )
}

test "the card of someone who has left has just their flown legs, on a phone and on paper" {
  tab = open_with(half_flown_sheet())
  enter_reserve(tab, "240")
  perform(tab, "Pilots; Remove Di; Remove Ann; Crew sheet")
  (width, is_printing) = each((320, false), (768, false), (690, true))
  tab.resize(width, 800)
  tab.press_in("Di's tour (has left)", "enter")
  tab.set_printing(is_printing)

  expect tab.texts(css("dialog hgroup p"))[1] == "95 flown, 0 to come · Has left"
  expect tab.count(css("tbody tr")) == 1 and tab.has_text(css("tbody"), "Ann")
  expect tab.texts(css("dialog .badge, dialog .own-reserve"))
    == ["Flown", "Its reserve was 40 min."]
  expect tab.count(css("dialog .warning")) == 0
    and tab.is_visible("This is a draft for your own checks.")
  expect tab.bounding_boxes(css("tbody td")).all(box => box.x + box.width <= F64(width))
}

test "a card says so where its pilot flies alone" {
  set_time_limit(120s)
  tab = open_tab("/")
  tab.click("Dev's tour")
  expect tab.texts(css("tbody tr:first-child > *"))[1..]
    == ["Flying Pipit", "Solo", "63", "38", "81"]
}
