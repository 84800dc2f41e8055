import test_tabs { css }
import ../browsing { open_with }
import ../fixtures { usual_crews, weekend }
import ../sheet { Sheet }

with test_tabs

test "every figure of something new starts blank, and has to be entered" {
  var tour = weekend
  tour.legs[1].distance = 400
  tab = open_with(Sheet(tour, [usual_crews, none]))
  (screen, button, figures) = each(
    ("Legs", "Add a leg", 1),
    ("Aircraft", "Add an aircraft", 5),
    ("Pilots", "Add a pilot", 1),
    ("Crew sheet", "Add a fuel stop", 2),
  )
  tab.click(screen)
  tab.click(button)

  labels = tab.texts(css("dialog label:has(input[inputmode][required])"))
  expect labels.size == figures
  for label in labels { expect tab.value(label) == "" }
}
