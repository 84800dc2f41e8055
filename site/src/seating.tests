import random
import ./fixtures { ann, bob, cy, di, in_tourer, in_trainer, outward, small_club }
import ./model

fn seat(club: Club, leg: Leg) -> Seating {
  crews_for(club, leg, cabins_for(club, leg), scales_for(club))
}

test "passengers go where they leave the tightest aircraft the most to spare" {
  // With Di beside Ann, the Trainer has 20 kg to spare. With Di in the Tourer, that has only 4.
  cabins = flown_by(cabins_for(small_club, outward), [2, 0])
  expect crews_for(small_club, outward, cabins, scales_for(small_club)) is some(crews)
    and crews == [in_tourer(cy, [bob]), in_trainer(ann, [di])]
}

test "nobody joins a pinned crew" {
  leg = Leg { ..outward, pins: [in_trainer(ann, [])] }
  expect seat(small_club, leg) is some(crews)
    and crews == [in_tourer(bob, [cy, di]), in_trainer(ann, [])]
}

fn expect_roomiest(club: Club, leg: Leg) {
  all = model.every_seating(club, leg)

  crews = seat(club, leg) else {
    expect all.is_empty()
    return
  }

  expect all.has(crews)
  expect model.least_spare(club, leg, crews)
    == all.filter_map(it => model.least_spare(club, leg, it)).max()
}

test "a seating is found whenever there is one, and none is roomier" {
  var rng = random.new(each(0..300))
  club = model.random_club(edit rng, rng.between(1, 3), rng.between(2, 6))
  expect_roomiest(club, model.random_leg(edit rng, club, 1))
}

test "that holds for a larger fleet too, with two pilots whom few aircraft can carry" {
  var rng = random.new(each(0..100))
  var club = model.random_club(edit rng, rng.between(4, 5), 6)
  for at in 0..2 { club.pilots[at].weight = rng.between(170, 300) }

  expect_roomiest(club, model.random_leg(edit rng, club, 1))
}
