import ./fixtures { ann, bob, cy, di, in_tourer, in_trainer, small_club, tourer, trainer }

const stranger = PilotId(99)

test "a removal leaves a stranger pinned, but keeping within the club doesn't" {
  pins = [in_tourer(bob, [cy, stranger]), in_trainer(stranger, [di])]
  expect without_pilot(pins, ann) == pins
  expect without_pilot(pins, cy) == [in_tourer(bob, [stranger]), pins[1]]
  expect without_aircraft(pins, tourer.id) == [pins[1]]
  expect without_aircraft(pins, trainer.id) == [pins[0]]
  expect within_club(pins, small_club) == [in_tourer(bob, [cy])]
}
