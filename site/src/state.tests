import json
import test_tabs { BrowserTab, css }
import ./browsing { open_weekend }
import ./fixtures { usual_crews, weekend }

with test_tabs

fn newer_sheet() -> Sheet {
  Sheet(Tour { ..weekend, title: "Newer" }, [usual_crews, usual_crews])
}

// A tab that's frozen in the background doesn't hear what another one saves.
fn miss_a_save(tab: BrowserTab) {
  tab.store(:local, "crew-sheet", json.encode(newer_sheet()), is_heard: false)
}

test "a pin in a tab that has slept doesn't erase what was saved meanwhile" {
  tab = open_weekend()
  miss_a_save(tab)
  tab.click("Pin the crew of Tourer on leg 1")
  tab.reload()
  expect tab.texts(css("h1")) == ["Newer"]
}

type Step = pin | unpin | reshuffle | undo | redo | reserve | remove | form | sample

fn perform(tab: BrowserTab, step: Step) {
  match step {
    :pin => tab.click("Pin the crew of Tourer on leg 2")
    :unpin => tab.click("Pin the crew of Tourer on leg 1")
    :reshuffle => tab.click("Reshuffle")
    :undo => tab.click("Undo")
    :redo => tab.click("Redo")
    :reserve => {
      tab.type("Fuel reserve on landing", "50")
      tab.press("enter")
    }
    :remove => for label in ["Pilots", "Remove Cy"] { tab.click(label) }
    :form => {
      for label in ["Legs", "Edit Home to Away"] { tab.click(label) }
      tab.type("Distance (nm)", "90")
      tab.click("Save")
    }
    :sample => for label in ["Tour", "Load the sample…", "Load it"] { tab.click(label) }
  }
}

test "whatever is done in a tab that has slept, it saves nothing, catches up and says so" {
  tab = open_weekend()
  for label in ["Pin the crew of Tourer on leg 1", "Pin the crew of Trainer on leg 1", "Undo"] {
    tab.click(label)
  }

  miss_a_save(tab)
  perform(tab, Step.all[each(0..Step.all.size)])
  expect tab.stored(:local, "crew-sheet") == json.encode(newer_sheet())
  expect tab.texts(css("h1")) == ["Newer"] and tab.is_disabled("Undo") and tab.is_disabled("Redo")
  expect tab.texts(css(".toast"))
    == ["That wasn't done, since the tour had changed in another tab. This is the latest. ×"]
}

test "while the browser can't save, changes still build on each other, and are saved later" {
  tab = open_weekend()
  tab.set_storage_full(true)
  tab.click("Pin the crew of Tourer on leg 1")
  tab.click("Pin the crew of Trainer on leg 1")
  expect tab.is_visible("Your changes couldn't be saved on this device.")

  tab.set_storage_full(false)
  tab.click("Pin the crew of Tourer on leg 2")
  tab.reload()
  expect tab.count(css(".pinned")) == 3
}
