// Helpers for page tests.
import json
import test_tabs { BrowserTab, css, open_blank_tab }
import ./fixtures { weekend_sheet }
import ./sheet { Sheet }

pub fn open_with(sheet: Sheet) -> BrowserTab {
  tab = open_blank_tab()
  tab.store(:local, "crew-sheet", json.encode(sheet))
  tab.visit("/")
  tab
}

pub fn open_weekend() -> BrowserTab { open_with(weekend_sheet()) }

// Everyone on a leg, aircraft by aircraft, with each pilot before their passengers.
pub fn seated(tab: BrowserTab, leg: Int) -> List<Text> { tab.texts(css("#leg-{leg} .seat .name")) }

// Each aircraft's crew on a leg, as in "Bob Cy, Di Ann". It's empty if the leg is open.
pub fn crews(tab: BrowserTab, leg: Int) -> Text {
  boxes = tab.count(css("#leg-{leg} .box"))
  List.filled_by(boxes, at => tab.texts(css("#leg-{leg} .livery-{at} .name")).join(" ")).join(", ")
}

// Each pilot's minutes at the controls, as in "40 60 30 80".
pub fn totals(tab: BrowserTab) -> Text {
  tab.texts(css(".share .total")).join(" ").replace(" min", "")
}

// One column of the table that's showing, counting from 1.
pub fn cells(tab: BrowserTab, column: Int) -> Text {
  tab.texts(css("tbody tr > :nth-child({column})")).join(", ")
}

// Takes steps such as "Legs; Add a leg; To=Coast", where `field=text` types and the rest click.
pub fn perform(tab: BrowserTab, steps: Str) {
  for step in steps.split_text("; ") {
    (label, typed) = step.cut('=')
    if typed is some(text) { tab.type(label, text) } else { tab.click(label) }
  }
}

pub fn enter_reserve(tab: BrowserTab, entry: Str) {
  tab.type("Fuel reserve on landing", entry)
  tab.press("enter")
}

// Chooses from the Tour menu.
pub fn pick(tab: BrowserTab, item: Str) {
  tab.click("Tour")
  tab.click(item)
}

pub fn open_file(tab: BrowserTab, contents: [u8]) {
  pick(tab, "Open a file…")
  tab.add_file("tour.json", "application/json", contents)
  tab.drop_files(css(".drop-zone"), ["tour.json"])
}

pub fn saved_sheet(tab: BrowserTab) -> Sheet {
  json.try_decode<Sheet>(tab.stored(:local, "crew-sheet") else "") else panic("no sheet is saved")
}

// Fills in the form that marks or corrects a leg. Each entry is an aircraft's name and its minutes.
pub fn enter_minutes(tab: BrowserTab, button: Str, entries: [(Str, Int)]) {
  tab.click(button)
  for (aircraft, minutes) in entries { tab.type("{aircraft} (min)", "{minutes}") }

  tab.click("Save")
}
