import ./fixtures {
  ann, bob, cy, di, half_flown_sheet, in_tourer, in_trainer, outward, outward_record, usual_crews,
  weekend, weekend_sheet,
}

const too_heavy: List<Crew> = [in_tourer(cy, [ann]), in_trainer(di, [bob])]
const ann_flying: List<Crew> = [in_tourer(bob, [cy]), in_trainer(ann, [di])]

test "only time at the controls counts, at the speed of the aircraft flown" {
  sheet = weekend_sheet()
  expect [ann, bob, cy, di].map(id => sheet.minutes(id)) == [40, 60, 30, 80]
}

test "a proposal that breaks a rule leaves its leg open, and earns nobody minutes" {
  sheet = Sheet(weekend, [too_heavy, usual_crews])
  expect sheet.seatings[0] is none and sheet.seatings[1] == usual_crews
  expect [ann, bob, cy, di].map(id => sheet.minutes(id)) == [0, 30, 0, 40]
}

test "a pinned crew can't be changed until it's unpinned, even if it was pinned twice" {
  var sheet = weekend_sheet()
  sheet.pin(0, usual_crews[1])
  sheet.pin(0, usual_crews[1])
  expect sheet.tour.legs[0].pins == [usual_crews[1]]
  expect not sheet.seat(0, ann_flying)
  sheet.unpin(0, usual_crews[1])
  expect sheet.seat(0, ann_flying)
  expect sheet.minutes(ann) == 120
}

test "a saved sheet reads back, unless it has been changed to break a rule" {
  saved = json.encode(weekend_sheet())
  expect json.try_decode<Sheet>(saved) == weekend_sheet()
  expect json.try_decode<Sheet>(saved.replace(`"weight":70`, `"weight":91`)) is none
  expect json.try_decode<Sheet>(saved.replace(`"id":22`, `"id":21`)) is none
}

test "a total is the real minutes of flown legs, and the planned minutes of the rest" {
  sheet = half_flown_sheet()
  expect [ann, bob, cy, di].map(id => sheet.tour.minutes_flown(id)) == [0, 65, 0, 95]
  expect [ann, bob, cy, di].map(id => sheet.minutes_to_come(id)) == [40, 0, 30, 0]
  expect [ann, bob, cy, di].map(id => sheet.minutes(id)) == [40, 65, 30, 95]
}

test "a leg is open, to come or flown, and only an open one has no crews" {
  half_open = Sheet(weekend, [none, usual_crews])
  expect half_open.status_at(0) is :open and half_open.crews_at(0) is none
  expect half_open.status_at(1) is :to_come(crews) and crews == usual_crews
  expect half_open.open_legs() == 1

  half_flown = half_flown_sheet()
  expect half_flown.status_at(0) is :flown(record) and record == outward_record
  expect half_flown.crews_of(outward.id) == usual_crews and half_flown.open_legs() == 0
}

test "a flown leg isn't open, and its crews can't be reseated or pinned" {
  var sheet = half_flown_sheet()
  expect not sheet.seat(0, ann_flying)
  sheet.pin(0, usual_crews[1])
  expect sheet == half_flown_sheet() and sheet.crews_at(0) == usual_crews
}

test "a saved record reads back, even if today's figures would open its leg" {
  var tour = copy half_flown_sheet().tour
  tour.club.reserve = 240
  sheet = Sheet(tour, [none, none])
  expect json.try_decode<Sheet>(json.encode(sheet)) == sheet and sheet.crews_at(0) == usual_crews
}

// Today's club comes before the legs in the file, and is left alone.
test "a saved record is refused if it breaks a rule under its own figures" {
  (right, wrong) = each(
    (`"weight":70`, `"weight":91`),
    (`"reserve":40`, `"reserve":200`),
    (`"permitted":[2]`, `"permitted":[1]`),
    (`"seats":2`, `"seats":1`),
    (`"passengers":[13]`, `"passengers":[]`),
    (`"passengers":[13]`, `"passengers":[13,11]`),
    (`"passengers":[13]`, `"passengers":[99]`),
    (`"distance":120`, `"distance":400`),
    (`"pins":[]`, `"pins":[{"aircraft":2,"pilot":11,"passengers":[14]}]`),
    (`[65,95]`, `[65]`),
    (`[65,95]`, `[65,0]`),
    (`[65,95]`, `[65,4001]`),
    (
      `"seatings":[null`,
      `"seatings":[[{"aircraft":1,"pilot":12,"passengers":[13]},{"aircraft":2,"pilot":14,"passengers":[11]}]`,
    ),
  )
  saved = json.encode(half_flown_sheet())
  (today, some(rest)) = saved.cut_text(`"legs":`) else panic("it has legs")
  (before, some(after)) = rest.cut_text(right) else panic("{right} is in the file")
  expect json.try_decode<Sheet>("{today}\"legs\":{before}{right}{after}") == half_flown_sheet()
  expect json.try_decode<Sheet>("{today}\"legs\":{before}{wrong}{after}") is none
}

// The Trainer needs 40 L on the outward leg, can lift 68 with its crew, and holds 80.
test "a saved standard fill is refused if it's too little, too heavy or more than the tanks hold" {
  (fill, is_read) = each((0, false), (39, false), (40, true), (68, true), (69, false), (81, false))
  saved = json.encode(each(weekend_sheet(), half_flown_sheet()))
  edited = saved.replace(`"tank":80`, "\"tank\":80,\"standard_fill\":{fill}")
  expect (json.try_decode<Sheet>(edited) is not none) == is_read
}
