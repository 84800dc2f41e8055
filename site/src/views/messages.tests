import test_tabs { BoundingBox, BrowserTab, css, open_tab }
import ../browsing { enter_reserve }

with test_tabs

fn is_in_window(box: BoundingBox, width: Int, height: Int) -> Bool {
  0.0 <= box.x <= F64(width) - box.width and 0.0 <= box.y <= F64(height) - box.height
}

test "a swap can be made at once after setting the reserve, on a phone or a tablet" {
  set_time_limit(120s)
  width = each(390, 320, 768)
  tab = open_tab("/")
  tab.resize(width, 800)
  enter_reserve(tab, "46")
  tab.click("Fergus, flying Heron on leg 1")
  tab.click("Amara, riding in Heron on leg 1")

  expect tab.is_visible("The reserve is now 46 min. 1 leg is open.")
  message = tab.bounding_box(css(".toast"))
  for label in ["Cancel", "Swap and pin", "Make the swap"] {
    button = tab.bounding_box(label)
    expect is_in_window(button, width, 800) and not button.overlaps(message)
  }

  tab.tap("Make the swap")
  expect tab.is_visible("Amara, flying Heron on leg 1")
}
