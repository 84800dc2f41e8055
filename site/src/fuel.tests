import ./fixtures { tourer, trainer }

test "round figures come out exactly" {
  expect minutes(tourer, 120) == 60
  expect aboard(tourer, 120, 40) == 50
  expect weight(aboard(tourer, 120, 40)) == 36
}

test "time, fuel and weight are each rounded up" {
  expect minutes(trainer, 121) == 81             // 80.67
  expect aboard(trainer, 121, 40) == 41          // 40.33
  expect weight(aboard(trainer, 121, 46)) == 31  // 43 L, which is 30.96 kg
  expect minutes(tourer, 1) == 1
}

test "a standard fill is what's aboard, whether the leg needs less or more" {
  with_fill = Aircraft { ..tourer, standard_fill: 50 }
  expect aboard(with_fill, 1, 0) == 50 and aboard(with_fill, 121, 40) == 50
  expect needed(with_fill, 121, 40) == 51 and minutes(with_fill, 120) == 60
  expect has_range(with_fill, 120, 40) and not has_range(with_fill, 121, 40)
}

test "a shortage is the fill's, unless the tanks are too small as well" {
  // The Trainer needs 40 L for 120 nm, and all 80 L of its tanks for 300.
  with_fill = Aircraft { ..trainer, standard_fill: 40 }
  expect shortage(with_fill, 120, 40) is none and shortage(trainer, 300, 40) is none
  expect shortage(with_fill, 300, 40) == :standard_fill(40)
  expect shortage(with_fill, 301, 40) == :tanks(1)
}

test "the fuel's weight is divided among the leg, the reserve and any extra" {
  // 30 L are 21.6 kg, 50 L are 36, and 54 L are 38.88.
  expect weights(tourer, 120, 40) == Weights { for_leg: 22, reserve: 14, extra: 0 }
  expect weights(Aircraft { ..tourer, standard_fill: 54 }, 120, 40)
    == Weights { for_leg: 22, reserve: 14, extra: 3 }
}
