import json
import test_tabs { BrowserTab, css }
import ./browsing { open_weekend }
import ./fixtures { usual_crews, weekend }

with test_tabs

fn newer_sheet() -> Sheet {
  Sheet(Tour { ..weekend, title: "Newer" }, [usual_crews, usual_crews])
}

// A tab that's frozen in the background doesn't hear what another one saves.
fn miss_a_save(tab: BrowserTab) {
  tab.store(:local, "crew-sheet", json.encode(newer_sheet()), is_heard: false)
}

test "a pin in a tab that has slept doesn't erase what was saved meanwhile" {
  tab = open_weekend()
  miss_a_save(tab)
  tab.click("Pin the crew of Tourer on leg 1")
  tab.reload()
  expect tab.texts(css("h1")) == ["Newer"]
}
