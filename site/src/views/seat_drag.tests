import test_tabs { css, wait }
import ../browsing { open_weekend, totals }

with test_tabs

const ann = "Ann, riding in Trainer on leg 1"

test "a drop tries the swap, and doesn't make it" {
  tab = open_weekend()
  tab.drag(ann, "Di, flying Trainer on leg 1")
  expect tab.texts(css(".dock h2")) == ["Leg 1: swap Ann and Di"]
  tab.drag(ann, "Empty seat 4 in Tourer on leg 1")
  expect tab.texts(css(".dock h2")) == ["Leg 1: move Ann to Tourer"]
  expect totals(tab) == "40 60 30 80" and tab.is_disabled("Undo")
}

test "a drop on another leg tries nothing" {
  tab = open_weekend()
  tab.drag(ann, "Bob, riding in Tourer on leg 2")
  expect tab.count(css(".dock")) == 0
}

test "Escape ends a drag" {
  tab = open_weekend()
  tab.point_at(ann, 10.0, 10.0)
  tab.pointer_down()
  tab.point_at("Di, flying Trainer on leg 1", 10.0, 10.0)
  expect tab.count(css(".dragged")) == 1
  tab.press("escape")
  tab.pointer_up()
  expect tab.count(css(".dragged, .dock")) == 0
}

test "a finger that rests on someone can drag them, and one that moves at once doesn't" {
  tab = open_weekend()
  rests = each(true, false)
  tab.finger_down(ann, 10.0, 10.0)
  if rests { wait(1s) }
  tab.finger_move("Di, flying Trainer on leg 1", 10.0, 10.0)
  tab.finger_up()
  expect tab.texts(css(".dock h2")).join("") == if rests { "Leg 1: swap Ann and Di" } else { "" }
}
