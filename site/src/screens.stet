// Which part of the page is showing.
import ./tour { Tour }

pub table Screen | label: Str {
  sheet          | "Crew sheet"
  legs           | "Legs"
  aircraft       | "Aircraft"
  pilots         | "Pilots"
}

pub var current = Screen.sheet

pub fn show(screen: Screen) {
  @current = screen
  Window.scroll_to("top")
}

// The screens that have to be filled in before there can be a sheet.
pub fn still_empty(tour: Tour) -> List<Screen> {
  Screen.all.filter(screen => match screen {
    :sheet => false
    :legs => tour.legs.is_empty()
    :aircraft => tour.club.aircraft.is_empty()
    :pilots => tour.club.pilots.is_empty()
  })
}
