import ./fixtures { tourer, trainer }

test "round figures come out exactly" {
  expect minutes(tourer, 120) == 60
  expect liters(tourer, 120, 40) == 50
  expect weight(tourer, 120, 40) == 36
}

test "time, fuel and weight are each rounded up" {
  expect minutes(trainer, 121) == 81     // 80.67
  expect liters(trainer, 121, 40) == 41  // 40.33
  expect weight(trainer, 121, 46) == 31  // 43 L, which is 30.96 kg
  expect minutes(tourer, 1) == 1
}
