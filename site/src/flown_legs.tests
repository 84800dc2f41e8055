// Flown legs as the organizer sees them, over a tour that's under way.
import test_tabs { BrowserTab, css, open_tab }
import ./browsing {
  cells, crews, enter_minutes, enter_reserve, open_file, open_with, perform, pick, saved_sheet,
  seated, totals,
}
import ./fixtures { wren_club }
import ./planner
import ./tour { Leg, LegId, Tour }

with test_tabs

fn after_first_leg() -> BrowserTab {
  tab = open_tab("/")
  enter_minutes(tab, "Mark as flown, leg 1", [("Heron", 52), ("Kestrel", 60), ("Pipit", 75)])
  tab
}

fn first_leg(tab: BrowserTab) -> Text { tab.texts(css("#leg-1 .box")).join("\n") }

const as_flown = """
  Heron 52 min flown, 45 planned Fergus 97 kg Amara 68 kg Elspeth 74 kg Greta 71 kg 57 L with reserve 33 kg to spare
  Kestrel 60 min flown, 54 planned Hiro 79 kg Bernard 104 kg Carys 63 kg Empty 50 L with reserve 28 kg to spare
  Pipit 75 min flown, 63 planned Dev 86 kg Empty 38 L with reserve 81 kg to spare
  """

// The minutes that each pilot in the chart has flown.
fn flown(tab: BrowserTab) -> Text {
  tab.texts(css(".split-total")).map(split => split.cut(' ').0).join(" ")
}

fn even_share(tab: BrowserTab) -> Text { tab.texts(css("aside dd"))[0] }

test "a flown leg is the same after a reshuffle, new distances, a reload and a file" {
  set_time_limit(240s)
  before = seated(open_tab("/", browser: "untouched"), 1)
  tab = after_first_leg()
  expect first_leg(tab) == as_flown and seated(tab, 1) == before
  expect tab.texts(css("#leg-1 .flying .name")) == ["Fergus", "Hiro", "Dev"]
  expect flown(tab) == "0 0 0 75 0 52 0 60" and even_share(tab) == "204 min"

  for steps in [
    "Reshuffle",
    "Legs; Edit Windrush to Larkfield; Distance (nm)=125; Save; Crew sheet",
    "Add a fuel stop; Stop at=Moor; From Northwick (nm)=134; On to Abbey Sands (nm)=140; Save",
  ] {
    perform(tab, steps)
    expect first_leg(tab) == as_flown
  }

  tab.reload()
  expect first_leg(tab) == as_flown
  pick(tab, "Save to a file")
  other = open_tab("/", browser: "phone")
  open_file(other, tab.downloads()[0].body)
  expect first_leg(other) == as_flown and saved_sheet(other) == saved_sheet(tab)
}

test "an open leg can't be marked, and real minutes are refused only if they're out of range" {
  set_time_limit(120s)
  tab = after_first_leg()
  expect tab.is_visible("Mark as flown, leg 6") and not tab.is_visible("Mark as flown, leg 7")
  before = saved_sheet(tab)

  tab.click("Mark as flown, leg 2")
  for entry in ["0", "4001", "67.5", ""] {
    tab.type("Heron (min)", "67")
    expect tab.count(css("dialog [role=alert]")) == 0
    tab.type("Heron (min)", entry)
    tab.press("enter")
    expect tab.is_visible("Enter a whole number from 1 to 4,000 for Heron.")
    expect tab.is_disabled("Save") and saved_sheet(tab) == before
  }

  perform(tab, "Heron (min)=300; Save")
  expect tab.texts(css("#leg-2 .time"))[0] == "300 min flown, 67 planned"
  tab.click("Undo")
  expect saved_sheet(tab) == before
  tab.click("Undo")
  expect tab.is_disabled("Undo")
}

test "a reserve that opens every other leg leaves a flown one as it was" {
  set_time_limit(120s)
  tab = after_first_leg()
  enter_reserve(tab, "240")
  expect tab.count(css(".why")) == 8 and first_leg(tab) == as_flown
  expect tab.texts(css("#leg-1 .own-reserve")) == ["Its reserve was 45 min."]
  expect totals(tab) == "0 0 0 75 0 52 0 60"
  expect tab.texts(css("aside dd")) == ["23 min", "75 min apart"]

  tab.click("Fergus's tour")
  expect tab.texts(css("dialog .own-reserve")) == ["Its reserve was 45 min."]
  perform(tab, "Close; Correct the minutes, leg 1; Heron (min)=50; Save")
  expect first_leg(tab) == as_flown.replace("52 min", "50 min")
}

test "a flown leg takes a new name, but new weights and permissions only once it's unmarked" {
  set_time_limit(120s)
  tab = after_first_leg()
  perform(tab, "Pilots; Edit Amara; Name=Amy; Weight with bag (kg)=110; Save")
  perform(tab, "Fergus may fly Heron; Crew sheet")
  expect first_leg(tab) == as_flown.replace("Amara", "Amy")

  tab.click("Unmark, leg 1")
  expect seated(tab, 1).size == 8 and first_leg(tab).contains("Amy 110 kg")
  expect tab.count(css("#leg-1 [aria-label^='Fergus, riding in']")) == 1
  tab.click("Undo")
  expect first_leg(tab) == as_flown.replace("Amara", "Amy")
}

test "a pilot who goes home keeps their flown leg, and a namesake who joins doesn't get it" {
  set_time_limit(120s)
  tab = after_first_leg()
  perform(tab, "Pilots; Remove Hiro; Crew sheet")
  expect first_leg(tab) == as_flown and even_share(tab) == "224 min"
  expect tab.texts(css(".share:has(.has-left) :is(.who, .total)")) == ["Hiro", "60 min"]

  perform(tab, "Pilots; Add a pilot; Name=Hiro; Weight with bag (kg)=60")
  for name in ["Heron", "Kestrel", "Pipit"] { tab.click(css("dialog label", text: name)) }
  perform(tab, "Save; Crew sheet")
  expect first_leg(tab) == as_flown and even_share(tab) == "196 min"
  expect flown(tab) == "0 0 0 75 0 52 0 0 60"

  tab.click("Hiro's tour")
  expect tab.texts(css("tbody tr")).map(row => row.cut('.').0).join(" ") == "2 3 4 5 6 8 9"
}

test "an aircraft that goes home keeps its flown leg until that's unmarked" {
  set_time_limit(120s)
  tab = after_first_leg()
  perform(tab, "Aircraft; Remove Pipit; Crew sheet")
  expect first_leg(tab) == as_flown and totals(tab) == "0 0 0 75 0 52 0 60"
  expect tab.count(css(".why")) == 8

  tab.click("Unmark, leg 1")
  expect tab.count(css(".why")) == 9 and totals(tab) == "0 0 0 0 0 0 0 0"
}

// Its legs take 60, 40, 30 and 20 minutes. Ann is pinned at the controls of the first.
fn two_seater_tour(days: List<Text> = ["", "", "", ""]) -> BrowserTab {
  distances = [120, 80, 60, 40]
  legs = List.filled_by(4, at => Leg {
    id: LegId(at),
    day: days[at],
    from: "A",
    to: "B",
    distance: distances[at],
  })

  tab = open_with(planner.deal(Tour { title: "Two", club: wren_club, legs }, 0))
  if seated(tab, 1)[0] == "Bo" {
    perform(tab, "Bo, flying Wren on leg 1; Ann, riding in Wren on leg 1; Make the swap")
  }

  perform(tab, "Pin the crew of Wren on leg 1; Reshuffle")
  tab
}

fn flyers(tab: BrowserTab) -> Text { tab.texts(css(".flying .name")).join(" ") }

test "the legs to come make up for one that ran long or short" {
  tab = two_seater_tour()
  expect flyers(tab) == "Ann Bo Bo Ann" and totals(tab) == "80 70"
  enter_minutes(tab, "Mark as flown, leg 1", [("Wren", 90)])
  expect flyers(tab) == "Ann Bo Bo Bo" and totals(tab) == "90 90"
  enter_minutes(tab, "Correct the minutes, leg 1", [("Wren", 25)])
  expect flyers(tab) == "Ann Bo Ann Bo" and totals(tab) == "55 60"
  expect tab.is_visible("Corrected leg 1. 1 leg has new crews.")
  expect tab.texts(css(".split-total")) == ["25 flown, 30 to come", "0 flown, 60 to come"]

  perform(tab, "Ann, flying Wren on leg 3; Bo, riding in Wren on leg 3")
  expect tab.texts(css(".dock .gain"))
    == ["Bo gains 30 min, for 90 in all.", "Ann loses 30 min, for 25 in all."]
  perform(tab, "Cancel; Unmark, leg 1")
  expect tab.texts(css("#leg-1 .pinned .name")) == ["Ann", "Bo"] and totals(tab) == "80 70"
  expect tab.is_visible("Unmarked leg 1. 2 legs have new crews.")
}

test "a tour that's all flown has nothing to reshuffle, and a new one starts from no minutes" {
  tab = two_seater_tour()
  for leg in each([1, 2, 3, 4], [3, 1, 4, 2]) { enter_minutes(tab, "Mark as flown, leg {leg}", []) }
  expect tab.texts(css(".split-total")) == ["80 flown, 0 to come", "70 flown, 0 to come"]
  tab.click("Reshuffle")
  expect flyers(tab) == "Ann Bo Bo Ann" and tab.is_visible("The reshuffle came out the same.")

  perform(tab, "Tour; Start a new tour…; Title=Next; Save; Pilots")
  expect cells(tab, 4) == "0, 0"
}

const second_leg = "Fergus Bernard Dev, Elspeth Greta Hiro, Amara Carys"

test "both of Monday's legs can be entered in the evening, with the crews that flew them" {
  set_time_limit(120s)
  tab = open_tab("/")
  for (button, minutes) in [("Mark as flown, leg 1", 55), ("Correct the minutes, leg 1", 60)] {
    enter_minutes(tab, button, [("Heron", minutes)])
    expect crews(tab, 2) == second_leg
    expect saved_sheet(tab).tour.legs.all(leg => leg.pins.is_empty())
  }

  enter_minutes(tab, "Mark as flown, leg 2", [])
  expect flown(tab) == "93 0 0 63 79 127 0 54"
}

test "marking a leg moves nobody on an earlier leg of that day" {
  set_time_limit(120s)
  tab = open_tab("/")
  enter_minutes(tab, "Mark as flown, leg 5", [("Heron", 200)])
  expect crews(tab, 4) == "Bernard Elspeth Fergus, Dev Greta Hiro, Amara Carys"
}

test "a day is an unbroken run of legs, whatever its capitals, and a reshuffle still deals it" {
  tab = two_seater_tour(days: ["Mon", "mon", "Tue", "Mon"])
  expect flyers(tab) == "Ann Bo Bo Ann"
  enter_minutes(tab, "Mark as flown, leg 1", [("Wren", 5)])
  expect flyers(tab) == "Ann Bo Ann Ann" and totals(tab) == "55 40"
  tab.click("Reshuffle")
  expect flyers(tab) == "Ann Ann Bo Bo" and totals(tab) == "45 50"
  tab.click("Undo")
  enter_minutes(tab, "Correct the minutes, leg 1", [("Wren", 90)])
  expect flyers(tab) == "Ann Bo Bo Bo" and totals(tab) == "90 90"
}

test "a leg with no day stands alone" {
  tab = two_seater_tour()
  enter_minutes(tab, "Mark as flown, leg 1", [("Wren", 5)])
  expect flyers(tab) == "Ann Ann Bo Bo" and totals(tab) == "45 50"
}

test "a leg can be unmarked to mend one seat, and marked again with the crews that flew it" {
  set_time_limit(120s)
  tab = open_tab("/")
  enter_minutes(tab, "Mark as flown, leg 1", [("Heron", 55)])
  tab.click("Unmark, leg 1")
  expect crews(tab, 1) == "Fergus Amara Elspeth Greta, Hiro Bernard Carys, Dev"
  expect crews(tab, 2) == second_leg and saved_sheet(tab).tour.legs.all(leg => leg.pins.is_empty())

  perform(tab, "Amara, riding in Heron on leg 1; Carys, riding in Kestrel on leg 1; Make the swap")
  enter_minutes(tab, "Mark as flown, leg 1", [("Heron", 55)])
  expect tab.texts(css("#leg-1 .flown .flying .name")) == ["Fergus", "Hiro", "Dev"]
  expect tab.texts(css("#leg-1 .spare"))[..2] == ["38 kg to spare", "23 kg to spare"]
  expect crews(tab, 2) == second_leg
}

test "an unmarked leg whose crews break today's rules is dealt again, but not the rest of its day" {
  set_time_limit(120s)
  tab = open_tab("/")
  enter_minutes(tab, "Mark as flown, leg 1", [])
  perform(tab, "Pilots; Fergus may fly Heron; Crew sheet")
  before = crews(tab, 2)
  tab.click("Unmark, leg 1")
  expect seated(tab, 1).size == 8 and crews(tab, 2) == before
  expect tab.count(css("#leg-1 [aria-label^='Fergus, riding in']")) == 1
}

test "a swap that isn't pinned outlasts the marking of another leg that day" {
  set_time_limit(120s)
  tab = open_tab("/")
  perform(tab, "Fergus, flying Heron on leg 1; Amara, riding in Heron on leg 1; Make the swap")
  enter_minutes(tab, "Mark as flown, leg 2", [])
  expect tab.is_visible("Unmark, leg 2")
  expect crews(tab, 1) == "Amara Fergus Elspeth Greta, Hiro Bernard Carys, Dev"
}

test "both halves of a fuel stop are on one day, so marking one moves nobody on the other" {
  set_time_limit(120s)
  tab = open_tab("/")
  perform(tab, "Add a fuel stop; Stop at=Moor")
  perform(tab, "From Northwick (nm)=134; On to Abbey Sands (nm)=134; Save")
  expect tab.texts(css(":is(#leg-7, #leg-8) > header .muted")) == ["Fri · 134 nm", "Fri · 134 nm"]

  before = crews(tab, 8)
  enter_minutes(tab, "Mark as flown, leg 7", [("Pipit", 200)])
  expect tab.is_visible("Unmark, leg 7") and seated(tab, 8).size == 8 and crews(tab, 8) == before
}

test "someone who joins is seated on a flown leg once it's unmarked, which moves no other that day" {
  set_time_limit(120s)
  tab = open_tab("/")
  enter_minutes(tab, "Mark as flown, leg 1", [])
  perform(tab, "Pilots; Add a pilot; Name=Ida; Weight with bag (kg)=55; Save; Crew sheet")
  expect seated(tab, 1).size == 8 and seated(tab, 2).size == 9

  before = crews(tab, 2)
  tab.click("Unmark, leg 1")
  expect seated(tab, 1).size == 9 and crews(tab, 2) == before and even_share(tab) == "201 min"
}

test "passengers who go home leave a pin at once on a leg to come, and on a flown one when unmarked" {
  set_time_limit(120s)
  tab = open_tab("/")
  perform(tab, "Pin the crew of Heron on leg 1; Pin the crew of Heron on leg 2")
  enter_minutes(tab, "Mark as flown, leg 1", [])
  perform(tab, "Pilots; Remove Greta; Remove Dev; Crew sheet")
  expect seated(tab, 1).size == 8
  expect tab.texts(css("#leg-2 .livery-0.pinned :is(.name, .spare)"))
    == ["Fergus", "Bernard", "132 kg to spare"]

  tab.click("Unmark, leg 1")
  expect tab.texts(css("#leg-1 .livery-0.pinned :is(.name, .spare)"))
    == ["Fergus", "Amara", "Elspeth", "104 kg to spare"]
}
