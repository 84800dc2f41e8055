import test_tabs { css, open_tab }
import ./browsing { open_weekend, seated, totals }

with test_tabs

test "trying a swap shows who gains and what each aircraft can carry, and making it does that" {
  tab = open_weekend()
  tab.click("Cy, flying Tourer on leg 2")
  tab.click("Ann, flying Trainer on leg 2")
  expect tab.texts(css(".dock h2")) == ["Leg 2: swap Cy and Ann"]
  expect tab.texts(css(".dock p")) == [
    "Cy gains 10 min, for 40 in all.",
    "Ann loses 10 min, for 30 in all.",
    "Tourer can carry it, with 44 kg to spare (now 14).",
    "Trainer can carry it, with 69 kg to spare (now 99).",
  ]
  expect tab.texts(css(".share .change")) == ["−10", "+10"]
  expect totals(tab) == "40 60 30 80"

  tab.click("Make the swap")
  expect totals(tab) == "30 60 40 80"
  expect tab.texts(css("#leg-2 .spare")) == ["44 kg to spare", "69 kg to spare"]
  expect tab.count(css(".dock")) == 0 and tab.count(css(".pinned")) == 0
}

test "the seats that would work are marked, and the others say why not" {
  tab = open_weekend()
  tab.click("Cy, riding in Tourer on leg 1")
  expect tab.texts(css(".works .name")) == ["Bob", "Di"]

  tab.click("Ann, riding in Trainer on leg 1")
  expect tab.texts(css(".dock .gain")) == ["Nobody's minutes change."]
  expect tab.texts(css(".dock .danger"))
    == ["Trainer would be 10 kg too heavy with its fuel and reserve."]
  expect tab.is_disabled("Make the swap") and tab.is_disabled("Swap and pin")

  tab.click("Cancel")
  tab.click("Cy, flying Tourer on leg 2")
  tab.click("Di, riding in Tourer on leg 2")
  expect tab.texts(css(".dock .danger"))
    == ["Di isn't permitted to fly Tourer. Tourer can carry it, with 14 kg to spare (now 14)."]
}

test "a passenger moves to an empty seat, and both crews are pinned as one step" {
  tab = open_weekend()
  tab.click("Ann, riding in Trainer on leg 1")
  tab.click("Empty seat 3 in Tourer on leg 1")
  expect tab.texts(css(".dock h2")) == ["Leg 1: move Ann to Tourer"]
  tab.click("Swap and pin")
  tab.click("Reshuffle")
  expect tab.texts(css(".pinned .name")) == ["Bob", "Cy", "Ann", "Di"]

  tab.click("Undo")
  tab.click("Undo")
  expect seated(tab, 1) == ["Bob", "Cy", "Di", "Ann"] and tab.count(css(".pinned")) == 0
}

test "an empty seat is only offered to a passenger from another aircraft" {
  tab = open_weekend()
  tab.click(each("Di, flying Trainer on leg 1", "Cy, riding in Tourer on leg 1"))
  expect tab.is_disabled("Empty seat 3 in Tourer on leg 1")
}

test "a pinned crew refuses a swap" {
  tab = open_weekend()
  tab.click("Pin the crew of Trainer on leg 1")
  tab.click("Ann, riding in Trainer on leg 1")
  tab.click("Di, flying Trainer on leg 1")
  expect tab.texts(css(".dock .danger")) == [
    "Trainer can carry it, with 20 kg to spare (now 20). Its crew is pinned, so unpin it first.",
  ]
  expect tab.is_disabled("Make the swap")
}

test "a swap with a pinned crew says if it would be too heavy anyway" {
  tab = open_weekend()
  tab.click("Pin the crew of Trainer on leg 1")
  tab.click("Cy, riding in Tourer on leg 1")
  tab.click("Ann, riding in Trainer on leg 1")
  expect tab.has_text(css(".dock"), "Trainer would be 10 kg too heavy")
}

test "a seat on another leg starts a new swap" {
  tab = open_weekend()
  tab.click("Ann, riding in Trainer on leg 1")
  tab.click("Di, flying Trainer on leg 1")
  tab.click("Bob, riding in Tourer on leg 2")
  expect tab.texts(css(".dock h2")) == ["Leg 2: where should Bob go?"]
}

test "a swap is dropped by Escape, a second click, a reshuffle or another tab's change" {
  set_time_limit(120s)
  tab = open_weekend()
  tab.click("Ann, riding in Trainer on leg 1")
  tab.click("Di, flying Trainer on leg 1")
  expect tab.count(css(".dock")) == 1
  match each(0..4) {
    0 => tab.press("escape")
    1 => tab.click("Ann, riding in Trainer on leg 1")
    2 => tab.click("Reshuffle")
    else => open_tab("/").click("Reshuffle")
  }

  expect tab.count(css(".dock")) == 0
}
