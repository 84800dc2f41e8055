import test_tabs { css, role, wait }
import ../browsing { open_weekend, open_with, seated }
import ../fixtures { standard_fill_sheet, usual_crews, weekend }
import ../sheet { Sheet }

with test_tabs

test "each box shows its crew, time, fuel and load to spare" {
  tab = open_weekend()
  expect tab.texts(css(".legs h2")) == ["Home to Away", "Away to Home"]
  expect seated(tab, 1) == ["Bob", "Cy", "Di", "Ann"]
  expect tab.texts(css(".flying .name")) == ["Bob", "Di", "Cy", "Ann"]
  expect tab.texts(css("#leg-1 .seat small")) == ["100 kg", "90 kg", "70 kg", "60 kg"]
  expect tab.count(css("#leg-1 .vacant")) == 2
  expect tab.texts(css(".box .time")) == ["60 min", "80 min", "30 min", "40 min"]
  expect tab.texts(css("#leg-2 .fuel")) == ["35 L with reserve", "27 L with reserve"]
  expect tab.texts(css(".spare"))
    == ["74 kg to spare", "20 kg to spare", "14 kg to spare", "99 kg to spare"]
}

test "a load with little to spare stands out" {
  var tour = weekend
  tour.club.pilots[3].weight = 81
  tab = open_with(Sheet(tour, [usual_crews, usual_crews]))
  expect tab.texts(css(".spare.warning")) == ["9 kg to spare"]
}

test "a gauge divides the allowance among crew, fuel, reserve and what's spare" {
  tab = open_weekend()
  gauge = "#leg-1 .livery-0 .gauge"
  expect tab.attribute(css(gauge), "aria-label")
    == "Crew 190 kg + leg fuel 22 kg + reserve 14 kg, of 300 kg"
  for at, kilograms in [190, 22, 14, 74] {
    expect tab.attribute(css("{gauge} :nth-child({at + 1})"), "style") == "flex-grow: {kilograms};"
  }
}

test "the keyboard can read how a load adds up" {
  tab = open_weekend()
  tab.press_in("Cy, riding in Tourer on leg 1", "tab")
  wait(1s)
  expect tab.texts(role(:tooltip)) == ["Crew 190 kg + leg fuel 22 kg + reserve 14 kg, of 300 kg"]
}

test "a box gives a standard fill, and its gauge counts what's beyond the reserve" {
  tab = open_with(standard_fill_sheet())
  expect tab.texts(css(".fuel"))
    == ["54 L standard fill", "40 L with reserve", "54 L standard fill", "27 L with reserve"]
  expect tab.texts(css(".livery-0 .spare")) == ["71 kg to spare", "1 kg to spare"]

  gauge = "#leg-2 .livery-0 .gauge"
  expect tab.attribute(css(gauge), "aria-label")
    == "Crew 260 kg + leg fuel 11 kg + reserve 15 kg + extra fuel 13 kg, of 300 kg"
  for at, kilograms in [260, 11, 15, 13, 1] {
    expect tab.attribute(css("{gauge} :nth-child({at + 1})"), "style") == "flex-grow: {kilograms};"
  }
}

test "the key has extra fuel only if there's a standard fill" {
  has_fill = each(false, true)
  tab = if has_fill { open_with(standard_fill_sheet()) } else { open_weekend() }
  expect tab.is_visible("Extra fuel") == has_fill
}
