import ./fixtures { ann, bob, cy, di, in_tourer, in_trainer, usual_crews, weekend, weekend_sheet }

const too_heavy: List<Crew> = [in_tourer(cy, [ann]), in_trainer(di, [bob])]
const ann_flying: List<Crew> = [in_tourer(bob, [cy]), in_trainer(ann, [di])]

test "only time at the controls counts, at the speed of the aircraft flown" {
  sheet = weekend_sheet()
  expect [ann, bob, cy, di].map(id => sheet.minutes(id)) == [40, 60, 30, 80]
}

test "a proposal that breaks a rule leaves its leg open, and earns nobody minutes" {
  sheet = Sheet(weekend, [too_heavy, usual_crews])
  expect sheet.seatings[0] is none and sheet.seatings[1] == usual_crews
  expect [ann, bob, cy, di].map(id => sheet.minutes(id)) == [0, 30, 0, 40]
}

test "a pinned crew can't be changed until it's unpinned, even if it was pinned twice" {
  var sheet = weekend_sheet()
  sheet.pin(0, usual_crews[1])
  sheet.pin(0, usual_crews[1])
  expect sheet.tour.legs[0].pins == [usual_crews[1]]
  expect not sheet.seat(0, ann_flying)
  sheet.unpin(0, usual_crews[1])
  expect sheet.seat(0, ann_flying)
  expect sheet.minutes(ann) == 120
}

test "a saved sheet reads back, unless it has been changed to break a rule" {
  saved = json.encode(weekend_sheet())
  expect json.try_decode<Sheet>(saved) == weekend_sheet()
  expect json.try_decode<Sheet>(saved.replace(`"weight":70`, `"weight":91`)) is none
  expect json.try_decode<Sheet>(saved.replace(`"id":22`, `"id":21`)) is none
}
