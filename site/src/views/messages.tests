import test_tabs { BoundingBox, BrowserTab, css, open_tab, wait }
import ../browsing { enter_reserve, open_weekend, perform }

with test_tabs

fn is_in_window(box: BoundingBox, width: Int, height: Int) -> Bool {
  0.0 <= box.x <= F64(width) - box.width and 0.0 <= box.y <= F64(height) - box.height
}

test "a swap can be made at once after setting the reserve, on a phone or a tablet" {
  set_time_limit(120s)
  width = each(390, 320, 768)
  tab = open_tab("/")
  tab.resize(width, 800)
  enter_reserve(tab, "46")
  tab.click("Fergus, flying Heron on leg 1")
  tab.click("Amara, riding in Heron on leg 1")

  expect tab.is_visible("The reserve is now 46 min. 1 leg is open.")
  message = tab.bounding_box(css(".toast"))
  for label in ["Cancel", "Swap and pin", "Make the swap"] {
    button = tab.bounding_box(label)
    expect is_in_window(button, width, 800) and not button.overlaps(message)
  }

  tab.tap("Make the swap")
  expect tab.is_visible("Amara, flying Heron on leg 1")
}

const windows = [
  (320, 640), (390, 800), (568, 800), (768, 800), (844, 480), (1024, 768), (1087, 800), (1088, 800),
  (1280, 800), (1920, 1080),
]

// Says what's wrong with where the swap and the messages are, in a window of this size.
fn clashes(tab: BrowserTab, width: Int, height: Int) -> List<Text> {
  tab.resize(width, height)
  wait(50ms)

  floating = css(".dock, .toast, #notices")
  (texts, boxes) = (tab.texts(floating), tab.bounding_boxes(floating))
  var found = List<Text>()
  for at, box in boxes {
    if not is_in_window(box, width, height) { found.push("cut off at {width} px: {texts[at]}") }
    for other in 0..at {
      if box.overlaps(boxes[other]) {
        found.push("overlap at {width} px: {texts[at]} / {texts[other]}")
      }
    }
  }

  found
}

test "at any width and any stage of a swap, it and every message are clear of each other" {
  set_time_limit(120s)
  tab = open_weekend()
  is_storage_full = each(false, true)
  tab.set_storage_full(is_storage_full)
  tab.click("Pin the crew of Trainer on leg 1")
  for entry in ["41", "42", each("43", "lots")] { enter_reserve(tab, entry) }

  // The second seat is refused at length, which makes for a tall swap.
  seats_chosen = each(0..3)
  for aircraft in 0..seats_chosen { tab.click(css("#leg-1 .livery-{aircraft} .flying")) }

  for (width, height) in windows { expect clashes(tab, width, height).join("\n") == "" }

  expect tab.count(css(".toast")) == 3 and tab.count(css(".dock")) == min(seats_chosen, 1)
  expect tab.is_visible("Your changes couldn't be saved on this device.") == is_storage_full
}

test "on a phone that's on its side, the messages scroll in the room that a swap leaves" {
  tab = open_weekend()
  for entry in ["41", "42", "43"] { enter_reserve(tab, entry) }
  for aircraft in 0..2 { tab.click(css("#leg-1 .livery-{aircraft} .flying")) }
  tab.resize(568, 320)
  wait(50ms)

  room = tab.bounding_box(css(".toasts"))
  expect is_in_window(room, 568, 320) and not room.overlaps(tab.bounding_box(css(".dock")))

  lowest = css(".toast", showing: "41 min")
  expect not tab.bounding_box(lowest).overlaps(room)
  tab.scroll_by(css(".toast", showing: "43 min"), 0.0, 500.0)
  box = tab.bounding_box(lowest)
  expect room.y <= box.y and box.y + box.height <= room.y + room.height + 1.0
}

test "messages follow a swap to another leg and back from another screen, and drop when it ends" {
  tab = open_weekend()
  tab.resize(390, 800)
  enter_reserve(tab, "lots")
  at_rest = tab.bounding_box(css(".toast"))

  for seat in ["#leg-1 .livery-0", "#leg-2 .livery-0", "#leg-2 .livery-1"] {
    tab.click(css("{seat} .flying"))
    expect clashes(tab, 390, 800).is_empty()
  }

  perform(tab, "Legs; Crew sheet")
  expect clashes(tab, 390, 800).is_empty()

  tab.click("Cancel")
  expect tab.bounding_box(css(".toast")) == at_rest
}
