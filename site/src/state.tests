import json
import test_tabs { BrowserTab, css, open_blank_tab, open_tab }
import ./browsing { enter_reserve, open_weekend, perform, seated }
import ./fixtures { usual_crews, weekend }
import ./tour { Tour }

with test_tabs

fn newer_sheet() -> Sheet {
  Sheet(Tour { ..weekend, title: "Newer" }, [usual_crews, usual_crews])
}

// A tab that's frozen in the background doesn't hear what another one saves.
fn miss_a_save(tab: BrowserTab) {
  tab.store(:local, "crew-sheet", json.encode(newer_sheet()), is_heard: false)
}

test "a pin in a tab that has slept doesn't erase what was saved meanwhile" {
  tab = open_weekend()
  miss_a_save(tab)
  tab.click("Pin the crew of Tourer on leg 1")
  tab.reload()
  expect tab.texts(css("h1")) == ["Newer"]
}

type Step = pin | unpin | reshuffle | undo | redo | reserve | remove | form | sample | mark

fn take_step(tab: BrowserTab, step: Step) {
  match step {
    :pin => tab.click("Pin the crew of Tourer on leg 2")
    :unpin => tab.click("Pin the crew of Tourer on leg 1")
    :reshuffle => tab.click("Reshuffle")
    :undo => tab.click("Undo")
    :redo => tab.click("Redo")
    :reserve => enter_reserve(tab, "50")
    :remove => perform(tab, "Pilots; Remove Cy")
    :form => perform(tab, "Legs; Edit Home to Away; Distance (nm)=90; Save")
    :mark => perform(tab, "Mark as flown, leg 1; Save")
    :sample => perform(tab, "Tour; Load the sample…; Load it")
  }
}

test "whatever is done in a tab that has slept, it saves nothing, catches up and says so" {
  tab = open_weekend()
  perform(tab, "Pin the crew of Tourer on leg 1; Pin the crew of Trainer on leg 1; Undo")
  miss_a_save(tab)
  take_step(tab, Step.all[each(0..Step.all.size)])
  expect tab.stored(:local, "crew-sheet") == json.encode(newer_sheet())
  expect tab.texts(css("h1")) == ["Newer"] and tab.is_disabled("Undo") and tab.is_disabled("Redo")
  expect tab.texts(css(".toast"))
    == ["That wasn't done, since the tour had changed in another tab. This is the latest. ×"]
}

test "an undo can't erase what another tab has done" {
  first = open_weekend()
  second = open_tab("/")
  first.click("Pin the crew of Tourer on leg 1")
  second.click("Pin the crew of Trainer on leg 2")
  expect first.count(css(".pinned")) == 2 and first.is_disabled("Undo")
}

test "while the browser can't save, changes still build on each other, and are saved later" {
  tab = open_weekend()
  tab.set_storage_full(true)
  tab.click("Pin the crew of Tourer on leg 1")
  tab.click("Pin the crew of Trainer on leg 1")
  expect tab.is_visible("Your changes couldn't be saved on this device.")

  tab.set_storage_full(false)
  tab.click("Pin the crew of Tourer on leg 2")
  tab.reload()
  expect tab.count(css(".pinned")) == 3
}

// An earlier version of the page saved this, so don't bring it up to date.
const earlier_save = [
  `{"tour":{"title":"Weekend","club":{"aircraft":[`,
  `{"id":1,"name":"Tourer","seats":4,"speed":120,"hourly_burn":30,"tank":150,"allowance":300},`,
  `{"id":2,"name":"Trainer","seats":2,"speed":90,"hourly_burn":20,"tank":80,"allowance":179}],`,
  `"pilots":[{"id":11,"name":"Ann","weight":60,"permitted":[1,2]},`,
  `{"id":12,"name":"Bob","weight":100,"permitted":[1]},`,
  `{"id":13,"name":"Cy","weight":90,"permitted":[1,2]},`,
  `{"id":14,"name":"Di","weight":70,"permitted":[2]}],"reserve":40},`,
  `"legs":[{"id":21,"day":"Sat","from":"Home","to":"Away","distance":120,`,
  `"pins":[{"aircraft":2,"pilot":14,"passengers":[11]}]},`,
  `{"id":22,"day":"Sun","from":"Away","to":"Home","distance":60,"pins":[]}]},"seatings":[`,
  `[{"aircraft":1,"pilot":12,"passengers":[13]},{"aircraft":2,"pilot":14,"passengers":[11]}],`,
  `[{"aircraft":1,"pilot":13,"passengers":[12,14]},{"aircraft":2,"pilot":11,"passengers":[]}]]}`,
].join("")

test "a tour that an earlier version saved opens with the same crews, pins and reserve" {
  tab = open_blank_tab()
  tab.store(:local, "crew-sheet", earlier_save)
  tab.visit("/")
  expect seated(tab, 1) + seated(tab, 2) == ["Bob", "Cy", "Di", "Ann", "Cy", "Bob", "Di", "Ann"]
  expect tab.texts(css(".flying .name")) == ["Bob", "Di", "Cy", "Ann"]
  expect tab.texts(css(".pinned .name")) == ["Di", "Ann"] and tab.is_visible("40 min reserve")
  expect tab.is_visible("Mark as flown, leg 1") and tab.is_visible("Mark as flown, leg 2")
}
