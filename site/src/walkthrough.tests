// Follows the steps in README.md, so change the two together.
import test_tabs { css, open_tab }
import ./browsing { perform }

with test_tabs

test "the sample goes from its open leg to a printed card, with the figures in README.md" {
  set_time_limit(120s)
  tab = open_tab("/")
  expect tab.texts(css("#leg-7 .why p")) == [
    "Pipit needs 77 L with the reserve, and its tanks hold 72 L.",
    "A leg of up to 245 nm would work.",
  ]

  perform(tab, "Add a fuel stop; Stop at=Moor End")
  perform(tab, "From Northwick (nm)=134; On to Abbey Sands (nm)=140; Save")
  expect tab.count(css(".boxes")) == 10 and tab.texts(css("aside dd")) == ["258 min", "3 min apart"]

  perform(tab, "Fergus, riding in Kestrel on leg 1; Amara, flying Heron on leg 1")
  expect tab.texts(css(".dock p")) == [
    "Fergus gains 45 min, for 303 in all.",
    "Amara loses 45 min, for 213 in all.",
    "Heron can carry it, with 7 kg to spare (now 36).",
    "Kestrel can carry it, with 102 kg to spare (now 73).",
  ]

  tab.click("Swap and pin")
  expect tab.texts(css(".pinned h3")) == ["Heron", "Kestrel"] and tab.is_visible("90 min apart")

  tab.click("Mark as flown, leg 1")
  expect tab.value("Heron (min)") == "45"
  perform(tab, "Heron (min)=55; Save")
  expect tab.is_visible("Marked leg 1 as flown. 8 legs have new crews.")
  expect tab.is_visible("4 min apart")

  perform(tab, "Fergus's tour; Print this card")
  tab.set_printing(true)
  expect tab.texts(css("dialog hgroup p"))
    == ["258 min at the controls · Larkfield Flying Club's island week", "55 flown, 203 to come"]
  expect tab.texts(css("tbody tr:first-child > *"))[1..]
    == ["Flying Heron", "Dev, Elspeth and Hiro", "55 45 planned", "57", "7"]
}
