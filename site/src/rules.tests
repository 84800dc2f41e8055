import ./fixtures {
  ann, bob, cy, di, in_tourer, in_trainer, outward, small_club, tourer, trainer, usual_crews,
}

fn allows(crews: [Crew]) -> Bool { is_sound(small_club, outward, crews) }

test "the load to spare is what the crew and the fuel leave" {
  expect load_to_spare(small_club, tourer, 120, usual_crews[0]) == 74
  expect load_to_spare(small_club, trainer, 120, usual_crews[1]) == 20
  expect allows(usual_crews)
}

test "an aircraft may be exactly full, but not a kilogram over" {
  crew = in_trainer(ann, [cy])
  expect fault(small_club, trainer, 120, crew) is none
  expect fault(Club { ..small_club, reserve: 41 }, trainer, 120, crew) == :overweight(1)
}

test "the fuel has to fit in the tank" {
  expect fault(small_club, trainer, 300, in_trainer(ann, [])) is none
  expect fault(small_club, trainer, 301, in_trainer(ann, [])) == :tank_too_small(1)
}

test "all of a standard fill is weighed, however short the leg" {
  // 68 L are 48.96 kg, and 69 L are 49.68.
  (distance, crew) = (each(1, 120), usual_crews[1])
  expect load_to_spare(small_club, Aircraft { ..trainer, standard_fill: 68 }, distance, crew) == 0
  expect fault(small_club, Aircraft { ..trainer, standard_fill: 69 }, distance, crew)
    == :overweight(1)
}

test "a standard fill has to last the leg and the whole reserve" {
  with_fill = Aircraft { ..trainer, standard_fill: 40 }
  expect fault(small_club, with_fill, 120, usual_crews[1]) is none
  expect fault(small_club, with_fill, 121, usual_crews[1]) == :fill_too_small(1)
  expect fault(Club { ..small_club, reserve: 41 }, with_fill, 120, usual_crews[1])
    == :fill_too_small(1)
}

test "only the pilot at the controls needs to be permitted" {
  expect fault(small_club, tourer, 120, in_tourer(di, [bob])) == :not_permitted
  expect fault(small_club, tourer, 120, in_tourer(bob, [di])) is none
}

test "the pilot takes up a seat" {
  expect fault(small_club, trainer, 120, in_trainer(ann, [cy, di])) == :too_few_seats
}

test "nobody is left behind, seated twice or made up" {
  expect not allows([in_tourer(bob, []), in_trainer(di, [ann])])
  expect not allows([in_tourer(bob, [ann]), in_trainer(di, [ann])])
  expect not allows([in_tourer(bob, [cy, PilotId(99)]), in_trainer(di, [ann])])
}

test "each aircraft has its own crew" {
  expect not allows([in_tourer(bob, [ann, cy, di])])
  expect not allows([in_trainer(cy, [bob]), in_tourer(ann, [di])])
}

test "a pinned crew has to be there, with the same pilot at the controls" {
  expect is_sound(small_club, Leg { ..outward, pins: [in_trainer(di, [ann])] }, usual_crews)
  expect not is_sound(small_club, Leg { ..outward, pins: [in_trainer(ann, [di])] }, usual_crews)
}
