import random { Rng }
import ./fixtures { ann, bob, cy, di, in_tourer, in_trainer, outward, small_club, tourer, trainer }
import ./model
import ./tour { AircraftId, Pilot, PilotId }
import ./words

fn reason(club: Club, leg: Leg) -> Text {
  words.obstacle(club, leg, obstacle(club, leg) else return "It can be flown.")
}

fn reason_with_pin(pin: Crew) -> Text { reason(small_club, Leg { ..outward, pins: [pin] }) }

expect obstacle(small_club, outward) is none

test "too few people, or too few seats" {
  expect reason(Club { ..small_club, pilots: [small_club.pilots[0]] }, outward)
    == "The tour has 2 aircraft and only 1 pilot."
  expect reason(Club { ..small_club, aircraft: [trainer] }, outward)
    == "The tour has 4 pilots and only 2 seats."
}

test "an aircraft that nobody may fly, and two that depend on one pilot" {
  var club = Club {
    ..small_club,
    pilots: small_club.pilots.map(it => Pilot { ..it, permitted: [] }),
  }

  club.pilots[0].permitted = [tourer.id]
  expect reason(club, outward) == "Nobody is permitted to fly Trainer."
  club.pilots[0].permitted = [tourer.id, trainer.id]
  expect reason(club, outward)
    == "There aren't enough permitted pilots to fly every aircraft at once."
  expect longest_possible(club, outward) is none
}

test "a leg that's beyond an aircraft's tanks" {
  // 240 minutes and the reserve of 40, at 20 L an hour, come to 93.3 L.
  expect reason(small_club, Leg { ..outward, distance: 360 })
    == "Trainer needs 94 L with the reserve, and its tanks hold 80 L."
}

test "an aircraft whose tanks are just big enough isn't named" {
  // The Tourer takes 260 minutes over 520 nm, and with the reserve that's exactly its 150 L.
  expect reason(small_club, Leg { ..outward, distance: 520 })
    == "Trainer needs 129 L with the reserve, and its tanks hold 80 L."
}

test "the first aircraft with a problem decides whether range or permission is the reason" {
  var club = small_club
  club.pilots = club.pilots.map(it => Pilot { ..it, permitted: [tourer.id] })
  leg = Leg { ..outward, distance: 540 }
  expect reason(club, leg)
    == "Tourer needs 155 L with the reserve, and its tanks hold 150 L. "
      + "Trainer needs 134 L with the reserve, and its tanks hold 80 L."

  club.aircraft = [trainer, tourer]
  expect reason(club, leg) == "Nobody is permitted to fly Trainer."
}

test "a leg that's beyond a standard fill, or beyond the tanks as well" {
  club = Club { ..small_club, aircraft: [tourer, Aircraft { ..trainer, standard_fill: 40 }] }
  expect obstacle(club, outward) is none
  expect reason(club, Leg { ..outward, distance: 300 })
    == "Trainer needs 80 L with the reserve, and its standard fill is 40 L."
  expect reason(club, Leg { ..outward, distance: 301 })
    == "Trainer needs 81 L with the reserve, and its tanks hold 80 L. Its standard fill is 40 L."
  expect longest_possible(club, Leg { ..outward, distance: 300 }) == 120
}

test "a leg whose fuel leaves too little for the people" {
  // The Tourer has room for 174 kg and the Trainer for 150. Ann and Cy fill the Trainer exactly,
  // until 121 nm puts another kilogram of fuel in it.
  club = Club { ..small_club, aircraft: [Aircraft { ..tourer, allowance: 210 }, trainer] }
  leg = Leg { ..outward, distance: 180 }

  // At 180 nm, the Trainer needs 54 L, which is 39 kg, and so has room for 140.
  expect reason(club, leg)
    == "With fuel and reserve aboard, even the best seating leaves an aircraft 10 kg too heavy."
  expect longest_possible(club, leg) == 120
}

test "a pinned crew that can't go" {
  expect reason_with_pin(in_trainer(di, [bob]))
    == "A pinned crew can't go: Trainer would be 20 kg too heavy with its fuel and reserve."
  expect reason_with_pin(in_trainer(bob, []))
    == "A pinned crew can't go: Bob isn't permitted to fly Trainer."
  expect reason_with_pin(in_trainer(di, [ann, cy]))
    == "A pinned crew can't go: Trainer has only 2 seats."
}

test "a pinned crew that takes everyone who could fly the other aircraft" {
  expect reason_with_pin(in_tourer(ann, [cy, di]))
    == "What's pinned leaves no way to seat and fly everyone else."
}

test "pins from a file that name a stranger, or clash" {
  cases: List<List<Crew>> = [
    [in_trainer(di, [PilotId(99)])],
    [Crew { aircraft: AircraftId(99), pilot: ann }],
    [in_tourer(bob, [cy, cy])],
    [in_tourer(bob, [cy, ann]), in_trainer(di, [ann])],
    [in_trainer(di, []), in_trainer(ann, [])],
  ]
  expect reason(small_club, Leg { ..outward, pins: cases[each(0..5)] })
    == "A pilot or an aircraft is pinned twice, or is pinned but isn't on the tour."
}

// Any crew at all may be pinned, since the figures can have changed in any way since. A file that
// was edited by hand can also pin a stranger, or pin someone twice.
fn random_case(seed: Int) -> (Club, Leg) {
  var rng = random.new(seed)
  var club = model.random_club(edit rng, rng.between(1, 3), rng.between(1, 6))
  if seed >= cases_without_fills { model.add_fills(edit rng, edit club) }
  pins = List.filled_by(rng.between(0, 2), _ => random_pin(edit rng, club))
  (club, Leg { ..outward, distance: rng.between(30, 400), pins })
}

fn random_pin(edit rng: Rng, club: Club) -> Crew {
  var people = club.pilots.map(it => it.id), fleet = club.aircraft.map(it => it.id)
  if rng.chance(0.1) { people.push(PilotId(99)) }
  if rng.chance(0.1) { fleet.push(AircraftId(99)) }

  aboard = rng.sample(people, rng.between(1, min(4, people.size)))
  Crew { aircraft: fleet[rng.below(fleet.size)], pilot: aboard[0], passengers: aboard[1..] }
}

fn is_possible(club: Club, leg: Leg) -> Bool { not model.every_seating(club, leg).is_empty() }

fn is_true(found: Obstacle, club: Club, leg: Leg) -> Bool {
  seats = club.aircraft.sum(it => Int(it.seats))
  pins_are_to_blame = is_possible(club, Leg { ..leg, pins: [] })
  match found {
    :too_few_pilots => club.pilots.size < club.aircraft.size
    :too_few_seats => seats < club.pilots.size
    :nobody_permitted(aircraft) =>
      club.aircraft.has(aircraft) and club.pilots.all(it => not it.permitted.has(aircraft.id))
    :too_few_permitted =>
      club.aircraft.size <= club.pilots.size <= seats and model.every_crewing(club).is_empty()
    :out_of_range(named) => not named.is_empty()
      and named == club.aircraft.filter(it => model.is_short_of_fuel(club, it, leg))
    :too_heavy(kilograms) => {
      spares = model.every_crewing(club).filter_map(crews => model.least_spare(club, leg, crews))
      kilograms > 0 and spares.max() == -kilograms
    }
    :faulty_pin(aircraft, pin, fault) => pins_are_to_blame
      and leg.pins.has(pin)
      and pin.aircraft == aircraft.id
      and has_fault(fault, club, aircraft, leg, pin)
    :incoherent_pins => pins_are_to_blame and are_incoherent(club, leg.pins)
    :pins_in_the_way => pins_are_to_blame and not are_incoherent(club, leg.pins)
  }
}

fn are_incoherent(club: Club, pins: [Crew]) -> Bool {
  pins.any(pin => {
    not club.aircraft.any(it => it.id == pin.aircraft)
      or pin.everyone().any(id => club.pilot(id) is none)
      or pins.any(
        other => other != pin
          and (other.aircraft == pin.aircraft or other.everyone().any(id => pin.has(id)))
      )
  })
}

fn has_fault(fault: Fault, club: Club, aircraft: Aircraft, leg: Leg, pin: Crew) -> Bool {
  match fault {
    :not_permitted =>
      not club.pilots.any(it => it.id == pin.pilot and it.permitted.has(aircraft.id))
    :too_few_seats => 1 + pin.passengers.size > aircraft.seats
    :overweight(kilograms) => kilograms > 0 and model.spare(club, aircraft, leg, pin) == -kilograms
    :tank_too_small(_) | :fill_too_small(_) => false  // No pin can be to blame for that.
  }
}

const cases_without_fills = 3000
const case_count = cases_without_fills + 1500

test "a random leg has a reason just when it's impossible, and the reason is true" {
  (club, leg) = random_case(each(0..case_count))
  found = obstacle(club, leg)
  expect (found is none) == is_possible(club, leg)
  if found is some(cause) { expect is_true(cause, club, leg) }
  if found is some(:out_of_range(named)) {
    sentences = named.map(it => {
      needed = model.needed(club, it, leg)
      limit = match it.standard_fill {
        none => "tanks hold {it.tank} L"
        some(fill) if needed <= it.tank => "standard fill is {fill} L"
        some(fill) => "tanks hold {it.tank} L. Its standard fill is {fill} L"
      }

      "{it.name} needs {needed} L with the reserve, and its {limit}."
    })

    expect reason(club, leg) == sentences.join(" ")
  }
}

test "the longest distance that's offered can be flown, and one mile more can't" {
  (club, leg) = random_case(each(0..case_count))
  longest = longest_possible(club, leg) else 0
  expect longest <= leg.distance
  if longest > 0 {
    expect is_possible(club, Leg { ..leg, distance: longest, pins: [] })
  }

  if longest < leg.distance {
    expect not is_possible(club, Leg { ..leg, distance: longest + 1, pins: [] })
  }
}

test "the random legs meet every kind of reason" {
  set_time_limit(120s)
  reasons =
    List.filled_by(case_count, seed => random_case(seed)).map(((club, leg)) => reason(club, leg))
  phrases = [
    "can be flown", "aircraft and only", "pilots and only", "Nobody is", "aren't enough",
    "tanks hold", "best seating", "isn't permitted", "has only", "would be", "leaves no way",
    "pinned twice", "L. Aircraft", "its standard fill", "Its standard fill",
  ]

  rare = phrases.filter(phrase => reasons.count(text => text.contains(phrase)) < 5)
  expect rare.join(", ") == ""
}
