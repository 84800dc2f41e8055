import test_tabs { css, open_tab }
import ../browsing { cells, open_weekend, open_with, seated, totals }
import ../fixtures { usual_crews, weekend }
import ../sheet { Sheet }

with test_tabs

test "the table lists each pilot's weight, minutes and permissions" {
  tab = open_weekend()
  tab.click("Pilots")
  expect tab.texts(css("td strong")) == ["Ann", "Bob", "Cy", "Di"]
  expect cells(tab, 3) == "60, 100, 90, 70" and cells(tab, 4) == "40, 60, 30, 80"
  expect tab.is_checked("Bob may fly Tourer") and not tab.is_checked("Bob may fly Trainer")
}

test "a new pilot gets a seat on every leg" {
  tab = open_weekend()
  tab.click("Pilots")
  tab.click("Add a pilot")
  tab.type("Name", " Eve ")
  tab.type("Weight with bag (kg)", "55")
  tab.click(css("dialog label", text: "Trainer"))
  tab.click("Save")
  expect tab.texts(css(".toast")).size == 1 and tab.is_visible("Saved Eve. 2 legs have new crews.")
  expect tab.is_checked("Eve may fly Trainer") and not tab.is_checked("Eve may fly Tourer")
  tab.click("Crew sheet")
  expect seated(tab, 1).has("Eve") and seated(tab, 2).has("Eve")
}

test "a pilot who loses a permission is taken off those controls" {
  tab = open_weekend()
  tab.click("Pilots")
  tab.click("Bob may fly Tourer")
  tab.click("Crew sheet")
  expect tab.count(css(".flying")) == 4 and not tab.texts(css(".flying .name")).has("Bob")
}

test "a form with a blank, a bad weight or a namesake isn't saved" {
  tab = open_weekend()
  tab.click("Pilots")
  tab.click("Add a pilot")
  (name, weight) = each(("Eve", ""), (" ", "60"), ("Eve", "6"), ("Eve", "heavy"), ("bob ", "60"))
  tab.type("Name", name)
  tab.type("Weight with bag (kg)", weight)
  tab.press("enter")
  tab.click("Cancel")
  expect tab.count(css("td strong")) == 4 and tab.is_disabled("Undo")
}

test "a pinned crew that gets too heavy opens its leg, and keeps its pin" {
  tab = open_weekend()
  tab.click("Pin the crew of Trainer on leg 1")
  tab.click("Pilots")
  tab.click("Edit Di")
  tab.type("Weight with bag (kg)", "93")
  tab.click("Save")
  expect tab.has_text(css(".toast"), "1 leg is open.")
  tab.click("Crew sheet")
  expect tab.texts(css(".why p"))
    == ["A pinned crew can't go: Trainer would be 3 kg too heavy with its fuel and reserve."]
  expect tab.is_visible("Unpin Di and Ann")
}

test "removing a pilot says if a pin went with them, and can be undone" {
  tab = open_weekend()
  tab.click("Pin the crew of Trainer on leg 1")
  tab.click("Pilots")
  tab.click("Remove Di")
  expect tab.has_text(css(".toast"), "Removed Di. That took away 1 pinned crew.")
  tab.click("Crew sheet")
  expect seated(tab, 1).sorted() == ["Ann", "Bob", "Cy"]
  tab.click("Undo")
  expect totals(tab) == "40 60 30 80" and tab.count(css(".pinned")) == 1
}

test "a form closes if another tab changes the tour, so that it can't save stale figures" {
  tab = open_weekend()
  tab.click("Pilots")
  tab.click("Edit Di")
  expect tab.is_visible("Save")

  other = open_tab("/")
  other.click("Pilots")
  other.click("Di may fly Trainer")
  expect not tab.is_visible("Save")
}

test "unticking a permission and ticking it again doesn't undo her swaps" {
  tab = open_with(Sheet(weekend, [usual_crews, usual_crews]))
  tab.click("Pilots")
  tab.click("Edit Ann")
  for _ in 0..2 { tab.click(css("dialog label", text: "Tourer")) }
  tab.click("Save")
  expect cells(tab, 4) == "0, 90, 0, 120"
}
