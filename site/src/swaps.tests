import random
import ./fixtures { ann, bob, cy, di, in_tourer, in_trainer, tourer, usual_crews, weekend_sheet }
import ./model
import ./tour { Tour }
import ./words

fn on_first_leg(mover: PilotId, target: Target) -> Swap { Swap { at: 0, mover, target } }

fn gains(swap: Swap) -> List<Int> { [ann, bob, cy, di].map(id => swap.gain(weekend_sheet(), id)) }

fn spares(swap: Swap) -> List<(Int, Int)> {
  swap.effects(weekend_sheet()).map(effect => (effect.spare_before, effect.spare_after))
}

test "taking the controls of your own aircraft moves minutes but no weight" {
  swap = on_first_leg(ann, :person(di))
  expect gains(swap) == [80, 0, 0, -80]
  expect spares(swap) == [(20, 20)]

  var sheet = weekend_sheet()
  swap.make(edit sheet)
  expect sheet.minutes(ann) == 120 and sheet.minutes(di) == 0
}

test "swapping passengers moves weight but no minutes" {
  swap = on_first_leg(cy, :person(ann))
  expect gains(swap) == [0, 0, 0, 0]
  expect spares(swap) == [(74, 104), (20, -10)]
  expect not swap.is_allowed(weekend_sheet())
}

test "a passenger can take an empty seat, but the pilot can't" {
  var sheet = weekend_sheet()
  expect not on_first_leg(di, :empty_seat(tourer.id)).is_allowed(sheet)
  on_first_leg(ann, :empty_seat(tourer.id)).make(edit sheet)
  expect sheet.seatings[0] is some(crews)
    and crews == [in_tourer(bob, [cy, ann]), in_trainer(di, [])]
}

test "a swap can't break up a pinned crew" {
  var sheet = weekend_sheet()
  sheet.pin(0, usual_crews[0])
  swap = on_first_leg(ann, :empty_seat(tourer.id))
  expect swap.effects(sheet).map(effect => effect.is_pinned) == [true, false]
  expect not swap.is_allowed(sheet)
}

test "two people are refused a swap just when one of its effects gives a reason" {
  people = [ann, bob, cy, di]
  swap = Swap { at: each(0, 1), mover: people[each(0..4)], target: :person(people[each(0..4)]) }
  var sheet = weekend_sheet()
  if each(false, true) { sheet.pin(0, usual_crews[1]) }

  has_reason = swap.effects(sheet).any(effect => effect.is_pinned or effect.fault is not none)
  expect swap.is_allowed(sheet) == not has_reason
}

// The order of passengers makes no difference to whether a crew can go.
fn in_order(crews: [Crew]) -> List<Crew> {
  crews.map(crew => Crew { ..crew, passengers: crew.passengers.sorted_by(id => Int(id)) })
}

// Whatever else is wrong, she's told about the load, and about every rule that stands in the way.
fn expect_whole_story(club: Club, leg: Leg, effect: Effect) {
  Effect { aircraft, crew, .. } = effect
  said = words.effect(club, effect)
  spare = model.spare(club, aircraft, leg, crew)
  has_seats = crew.passengers.size < aircraft.seats
  is_permitted = club.pilots.any(it => it.id == crew.pilot and it.permitted.has(aircraft.id))

  expect said.contains("with {spare} kg to spare") == (spare >= 0 and has_seats)
  expect said.contains("be {-spare} kg too heavy") == (spare < 0)
  expect said.contains("has only") == not has_seats
  expect said.contains("isn't permitted") == not is_permitted
  expect said.contains("is pinned") == leg.pins.any(pin => pin.aircraft == aircraft.id)
}

test "in a random club, a swap is refused just when it breaks a rule, and then it says why" {
  var rng = random.new(each(0..100))
  var club = model.random_club(edit rng, 3, rng.between(4, 6))
  if each(false, true) { model.add_fills(edit rng, edit club) }
  leg = model.random_leg(edit rng, club, 1)
  possible = model.every_seating(club, leg)
  seated = rng.choice(possible) else return
  sheet = Sheet(Tour { title: "Random", club, legs: [leg] }, [seated])

  workable = Set.of(possible.map(crews => in_order(crews)))
  targets =
    club.pilots.map(it => Target.person(it.id)) + club.aircraft.map(it => Target.empty_seat(it.id))
  swaps = club.pilots.flat_map(pilot => targets.map(target => on_first_leg(pilot.id, target)))
  for swap in swaps.filter(it => it.is_worth_trying(sheet)) {
    tried = swap.crews(sheet) else panic("the leg is filled")
    keeps_rules = workable.has(in_order(tried)) and leg.pins.all(pin => tried.has(pin))
    expect swap.is_allowed(sheet) == keeps_rules
    expect swap.effects(sheet).all(it => it.fault is none and not it.is_pinned) == keeps_rules
    for effect in swap.effects(sheet) { expect_whole_story(club, leg, effect) }
  }
}
