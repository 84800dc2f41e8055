import test_tabs { css, role, wait }
import ../browsing { open_weekend, open_with }
import ../fixtures { standard_fill_sheet }

with test_tabs

test "the keyboard can read how a load adds up" {
  tab = open_weekend()
  tab.press_in("Cy, riding in Tourer on leg 1", "tab")
  wait(1s)
  expect tab.texts(role(:tooltip)) == ["Crew 190 kg + leg fuel 22 kg + reserve 14 kg, of 300 kg"]
}

test "a box gives a standard fill, and its gauge counts what's beyond the reserve" {
  tab = open_with(standard_fill_sheet())
  expect tab.texts(css(".fuel"))
    == ["54 L standard fill", "40 L with reserve", "54 L standard fill", "27 L with reserve"]
  expect tab.texts(css(".livery-0 .spare")) == ["71 kg to spare", "1 kg to spare"]

  gauge = "#leg-2 .livery-0 .gauge"
  expect tab.attribute(css(gauge), "aria-label")
    == "Crew 260 kg + leg fuel 11 kg + reserve 15 kg + extra fuel 13 kg, of 300 kg"
  for at, kilograms in [260, 11, 15, 13, 1] {
    expect tab.attribute(css("{gauge} :nth-child({at + 1})"), "style") == "flex-grow: {kilograms};"
  }
}

test "the key has extra fuel only if there's a standard fill" {
  has_fill = each(false, true)
  tab = if has_fill { open_with(standard_fill_sheet()) } else { open_weekend() }
  expect tab.is_visible("Extra fuel") == has_fill
}
