import ./fixtures { tourer, trainer }

test "round figures come out exactly" {
  expect minutes(tourer, 120) == 60
  expect liters(tourer, 120, 40) == 50
  expect weight(liters(tourer, 120, 40)) == 36
}

test "time, fuel and weight are each rounded up" {
  expect minutes(trainer, 121) == 81             // 80.67
  expect liters(trainer, 121, 40) == 41          // 40.33
  expect weight(liters(trainer, 121, 46)) == 31  // 43 L, which is 30.96 kg
  expect minutes(tourer, 1) == 1
}

test "a standard fill is what's aboard, whether the leg needs less or more" {
  filled = Aircraft { ..tourer, standard_fill: 50 }
  expect liters(filled, 1, 0) == 50 and liters(filled, 121, 40) == 50
  expect needed(filled, 121, 40) == 51 and minutes(filled, 120) == 60
  expect has_range(filled, 120, 40) and not has_range(filled, 121, 40)
}
