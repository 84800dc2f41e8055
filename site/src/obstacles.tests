import ./fixtures { ann, bob, cy, di, in_tourer, in_trainer, outward, small_club, tourer, trainer }
import ./tour { Pilot }
import ./words

fn reason(club: Club, leg: Leg) -> Text {
  words.obstacle(club, leg, obstacle(club, leg) else return "It can be flown.")
}

fn reason_with_pin(pin: Crew) -> Text { reason(small_club, Leg { ..outward, pins: [pin] }) }

expect obstacle(small_club, outward) is none

test "too few people, or too few seats" {
  expect reason(Club { ..small_club, pilots: [small_club.pilots[0]] }, outward)
    == "The tour has 2 aircraft and only 1 pilot."
  expect reason(Club { ..small_club, aircraft: [trainer] }, outward)
    == "The tour has 4 pilots and only 2 seats."
}

test "an aircraft that nobody may fly, and two that depend on one pilot" {
  var club = Club {
    ..small_club,
    pilots: small_club.pilots.map(it => Pilot { ..it, permitted: [] }),
  }

  club.pilots[0].permitted = [tourer.id]
  expect reason(club, outward) == "Nobody is permitted to fly Trainer."
  club.pilots[0].permitted = [tourer.id, trainer.id]
  expect reason(club, outward)
    == "There aren't enough permitted pilots to fly every aircraft at once."
  expect longest_possible(club, outward) is none
}

test "a leg that's beyond an aircraft's tanks" {
  // 240 minutes and the reserve of 40, at 20 L an hour, come to 93.3 L.
  expect reason(small_club, Leg { ..outward, distance: 360 })
    == "Trainer needs 94 L with the reserve, and its tanks hold 80 L."
}

test "a leg whose fuel leaves too little for the people" {
  // The Tourer has room for 174 kg and the Trainer for 150. Ann and Cy fill the Trainer exactly,
  // until 121 nm puts another kilogram of fuel in it.
  club = Club { ..small_club, aircraft: [Aircraft { ..tourer, allowance: 210 }, trainer] }
  leg = Leg { ..outward, distance: 180 }

  // At 180 nm, the Trainer needs 54 L, which is 39 kg, and so has room for 140.
  expect reason(club, leg)
    == "With fuel and reserve aboard, even the best seating leaves an aircraft 10 kg too heavy."
  expect longest_possible(club, leg) == 120
}

test "a pinned crew that can't go" {
  expect reason_with_pin(in_trainer(di, [bob]))
    == "A pinned crew can't go: Trainer would be 20 kg too heavy with its fuel and reserve."
  expect reason_with_pin(in_trainer(bob, []))
    == "A pinned crew can't go: Bob isn't permitted to fly Trainer."
  expect reason_with_pin(in_trainer(di, [ann, cy]))
    == "A pinned crew can't go: Trainer has only 2 seats."
}

test "a pinned crew that takes everyone who could fly the other aircraft" {
  expect reason_with_pin(in_tourer(ann, [cy, di]))
    == "What's pinned leaves no way to seat and fly everyone else."
}
