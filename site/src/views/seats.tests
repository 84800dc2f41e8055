import test_tabs { BrowserTab, css, open_tab }
import ../browsing { open_with }
import ../fixtures { weekend_sheet }
import ../planner
import ../sample { island_week }
import ../sheet { Sheet }

with test_tabs

// The names that take more than one line. The lowest name on the sheet shows how high a line is.
fn split_names(tab: BrowserTab) -> List<Text> {
  names = tab.texts(css(".seat .name"))
  heights = tab.bounding_boxes(css(".seat .name")).map(box => box.height.to_int_clamped(0, 1000))
  line = heights.min() else panic("the sheet has names")
  expect line < 20

  List.filled_by(names.size, at => at).filter(at => heights[at] > line * 3 / 2).map(at => names[at])
}

// The cabins' width rises and falls as the window grows and more of them fit in a row.
fn expect_whole_names(tab: BrowserTab) {
  for width in [1280, 320, 390, 500, 560, 740, 820, 900, 1024, 1100, 1152, 1240, 1366, 1920] {
    tab.resize(width, 800)
    expect split_names(tab).map(name => "{name} at {width} px").join(", ") == ""
    expect not tab.overflows_horizontally(css(".seat"))
  }
}

test "no name on the sample is split or cut off in its seat, on a screen or on paper" {
  set_time_limit(120s)
  tab = open_tab("/")
  tab.set_printing(each(false, true))
  expect_whole_names(tab)
}

test "nor is a longer name, at the controls or as a passenger" {
  set_time_limit(120s)
  var tour = island_week
  tour.club.pilots[1].name = "Alexandra"
  expect_whole_names(open_with(planner.deal(tour, 3)))
}

test "a name that's wider than its whole seat wraps, and stays inside it" {
  var tour = copy weekend_sheet().tour
  tour.club.pilots[1].name = "Wolfeschlegelsteinhausenbergerdorff"
  tab = open_with(Sheet(tour, weekend_sheet().seatings))
  tab.resize(360, 740)
  expect split_names(tab).size == 2
  expect not tab.overflows_horizontally(css(".seat"))
}
