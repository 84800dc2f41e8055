import ./fixtures { ann, bob, cy, di, in_tourer, in_trainer, tourer, usual_crews, weekend_sheet }

fn on_first_leg(mover: PilotId, target: Target) -> Swap { Swap { at: 0, mover, target } }

fn gains(swap: Swap) -> List<Int> { [ann, bob, cy, di].map(id => swap.gain(weekend_sheet(), id)) }

fn spares(swap: Swap) -> List<(Int, Int)> {
  swap.effects(weekend_sheet()).map(effect => (effect.spare_before, effect.spare_after))
}

test "taking the controls of your own aircraft moves minutes but no weight" {
  swap = on_first_leg(ann, :person(di))
  expect gains(swap) == [80, 0, 0, -80]
  expect spares(swap) == [(20, 20)]

  var sheet = weekend_sheet()
  swap.make(edit sheet)
  expect sheet.minutes(ann) == 120 and sheet.minutes(di) == 0
}

test "swapping passengers moves weight but no minutes" {
  swap = on_first_leg(cy, :person(ann))
  expect gains(swap) == [0, 0, 0, 0]
  expect spares(swap) == [(74, 104), (20, -10)]
  expect not swap.is_allowed(weekend_sheet())
}

test "a passenger can take an empty seat, but the pilot can't" {
  var sheet = weekend_sheet()
  expect not on_first_leg(di, :empty_seat(tourer.id)).is_allowed(sheet)
  on_first_leg(ann, :empty_seat(tourer.id)).make(edit sheet)
  expect sheet.seatings[0] is some(crews)
    and crews == [in_tourer(bob, [cy, ann]), in_trainer(di, [])]
}

test "a swap can't break up a pinned crew" {
  var sheet = weekend_sheet()
  sheet.pin(0, usual_crews[0])
  swap = on_first_leg(ann, :empty_seat(tourer.id))
  expect swap.effects(sheet).map(effect => effect.is_pinned) == [true, false]
  expect not swap.is_allowed(sheet)
}

test "two people are refused a swap just when one of its effects gives a reason" {
  people = [ann, bob, cy, di]
  swap = Swap { at: each(0, 1), mover: people[each(0..4)], target: :person(people[each(0..4)]) }
  var sheet = weekend_sheet()
  if each(false, true) { sheet.pin(0, usual_crews[1]) }

  has_reason = swap.effects(sheet).any(effect => effect.is_pinned or effect.fault is not none)
  expect swap.is_allowed(sheet) == not has_reason
}
