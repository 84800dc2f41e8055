// Evenness at the brief's own size: eight pilots, three aircraft and a week of legs.
import ./model
import ./obstacles
import ./planner { deal, revise, revise_around }
import ./records
import ./sample { island_week }
import ./shares
import ./sheet { Sheet }
import ./tour { Aircraft, Leg, LegId, PilotId, Tour, max_aircraft, max_legs, max_pilots }

// What one pilot might fly over the tour. Each flight, which is one aircraft on one leg, is a bit.
data Duty { pilot: PilotId, flights: Int = 0, minutes: Int = 0 }

// A week has too many sheets to list. This hands out whole duties instead, and gives up on a branch
// once it can't beat the best so far, even if the minutes that are left were split exactly.
type Exact { tour: Tour, lineups: List<Set<List<PilotId>>>, least: Int }

// The least squares that any sheet for this one's tour has.
fn least_squares(sheet: Sheet) -> Int {
  Tour { club, legs, .. } = sheet.tour
  crewings = model.every_crewing(club)
  lineups = legs.map(leg => {
    if leg.record is not none { return Set<List<PilotId>>() }
    Set.of(model.fit_for(club, leg, crewings).map(crews => crews.map(crew => crew.pilot)))
  })

  var search = Exact { tour: sheet.tour, lineups, least: model.squares(sheet) }
  flown = model.flown(sheet.tour)
  choices = List.filled_by(flown.size, at => search.duties(club.pilots[at].id, flown[at]))
  search.hand_out(choices, [], model.totals(sheet).sum())
  search.least
}

fn Exact.flight(self, leg: Int, column: Int) -> Int {
  1 << (leg * @tour.club.aircraft.size + column)
}

fn Exact.duties(self, pilot: PilotId, flown: Int) -> List<Duty> {
  var found: List<Duty> = [Duty { pilot, minutes: flown }]
  for at, leg in @tour.legs {
    earlier = copy found
    is_needed = @lineups[at].size > 0 and @lineups[at].all(lineup => lineup.has(pilot))
    if is_needed { found.clear() }

    for column, aircraft in @tour.club.aircraft {
      if not @lineups[at].any(lineup => lineup[column] == pilot) { continue }
      found += earlier.map(duty => Duty {
        pilot,
        flights: duty.flights | @flight(at, column),
        minutes: duty.minutes + model.minutes(aircraft, leg),
      })
    }
  }

  found
}

// `choices` has the duties of each pilot who's still waiting, and `left` the minutes to hand out.
fn Exact.hand_out(edit self, choices: [List<Duty>], given: List<Duty>, left: Int) {
  squares = given.sum(duty => duty.minutes * duty.minutes)
  if choices.is_empty() {
    if left == 0 and @can_fly(given) { @least = min(@least, squares) }
    return
  }

  taken = given.sum(duty => duty.flights)
  others = choices.size - 1
  var open = choices.map(
    duties => duties.filter(
      duty => (duty.flights & taken) == 0 and @could_win(squares, duty, left, others)
    )
  )

  // Every flight that's left needs someone who could still take it.
  var covered = taken
  for duties in open {
    for duty in duties { covered = covered | duty.flights }
  }

  if covered.count_ones() < @lineups.count(it => it.size > 0) * @tour.club.aircraft.size { return }

  open.sort_by(duties => duties.size)
  for duty in open[0] {
    if @could_win(squares, duty, left, others) {
      @hand_out(open[1..], given + [duty], left - duty.minutes)
    }
  }
}

fn Exact.could_win(self, squares: Int, duty: Duty, left: Int, others: Int) -> Bool {
  rest = left - duty.minutes
  squares + duty.minutes * duty.minutes + rest * rest / max(others, 1) < @least
}

fn Exact.can_fly(self, given: [Duty]) -> Bool {
  for at, workable in @lineups {
    lineup = List
      .filled_by(
        @tour.club.aircraft.size,
        column => given.first_where(duty => (duty.flights & @flight(at, column)) != 0),
      )
      .filter_map(duty => duty?.pilot)
    if workable.size > 0 and not workable.has(lineup) { return false }
  }

  true
}

// The club is drawn again until it can fly at all.
fn random_week(seed: Int) -> Tour {
  var rng = random.new(seed)
  loop {
    club = model.random_club(edit rng, 3, 8)
    hop = Leg { id: LegId(0), from: "A", to: "B", distance: 150 }
    if club.pilots.any(pilot => pilot.permitted.is_empty())
        or model.every_seating(club, hop).is_empty() {
      continue
    }

    legs = List.filled_by(7, at => Leg { ..hop, id: LegId(at), distance: rng.between(50, 200) })
    return Tour { title: "Random", club, legs }
  }
}

// Every leg is nearly the longest that the load allows, so few choices of pilots will work.
fn tight_week(seed: Int) -> Tour {
  var rng = random.new(seed)
  loop {
    var club = model.random_club(edit rng, 3, 8)
    club.aircraft = club.aircraft.map(aircraft => Aircraft { ..aircraft, tank: 1000 })
    far = Leg { id: LegId(0), from: "A", to: "B", distance: 2000 }
    longest = obstacles.longest_possible(club, far) else continue
    if longest < 80 or club.pilots.any(pilot => pilot.permitted.is_empty()) { continue }

    legs = List.filled_by(7, at => Leg { ..far, id: LegId(at), distance: longest - rng.below(40) })
    return Tour { title: "Tight", club, legs }
  }
}

// How far a pilot typically is from an even share, in minutes: the root of the mean square.
fn spread(squares: Int, total: Int) -> F64 { F64(8 * squares - total * total).sqrt() / 8.0 }

fn expect_nearly_fairest(dealt: Sheet, least: Int) {
  total = model.totals(dealt).sum()
  expect spread(model.squares(dealt), total) - spread(least, total) < 2.0
}

test "starting from any sheet, the exact search agrees with listing them all" {
  var rng = random.new(each(0..60))
  club = model.random_small_club(edit rng)
  tour = model.random_tour(edit rng, club, 3)
  start = Sheet(copy tour, tour.legs.map(leg => model.every_seating(club, leg).first()))
  expect least_squares(start) == model.least_squares(start.tour)
}

test "a random week for eight pilots comes within two minutes of the fairest sheet" {
  set_time_limit(480s)
  tour = random_week(each(0..24))
  deals = List.filled_by(4, seed => deal(tour, seed)).sorted_by(dealt => model.squares(dealt))
  least = least_squares(deals[0])
  for dealt in deals { expect_nearly_fairest(dealt, least) }

  crewings = model.every_crewing(tour.club)
  for at, leg in tour.legs {
    is_impossible = model.fit_for(tour.club, leg, crewings).is_empty()
    expect deals.all(dealt => (dealt.seatings[at] is none) == is_impossible)
  }
}

test "the sample's pilots come within 8 minutes of each other, and within 5 on average" {
  set_time_limit(120s)
  deals = List.filled_by(40, seed => deal(island_week, seed))
  gaps = deals.map(dealt => model.totals(dealt).sorted()).map(minutes => minutes[7] - minutes[0])
  expect gaps.all(gap => gap <= 8) and gaps.sum() <= 5 * gaps.size

  least = least_squares(deals[0])
  for dealt in deals {
    expect_nearly_fairest(dealt, least)
    expect dealt.seatings.count(it => it is none) == 1 and dealt.seatings[6] is none
  }
}

test "with a crew pinned on three legs, the rest of the sample is shared out around them" {
  set_time_limit(120s)
  seed = each(0..6)
  var sheet = deal(island_week, seed)

  // The distances then change, so that the pinned crews aren't those of the fairest sheet.
  for at in 0..3 {
    sheet.pin(at, (sheet.seatings[at] else panic("it can be flown"))[at])
  }

  var tour = copy sheet.tour
  for edit leg in tour.legs {
    leg.distance = leg.distance * (6 + (Int(leg.id) + seed) % 5) / 10
  }

  revised = revise(sheet, tour)
  expect revised.seatings[..3].all(seating => seating is not none)
  expect_nearly_fairest(revised, least_squares(revised))
}

test "as the sample is flown, running long and short, the rest stays near the fairest sheet" {
  set_time_limit(120s)
  var rng = random.new(each(0..8))
  var sheet = deal(island_week, 3)
  for at in rng.sample([0, 1, 2, 3, 4, 5, 7, 8], 8) {
    planned = island_week.club.aircraft.map(it => model.minutes(it, island_week.legs[at]))
    real = records.marked(sheet, at, planned.map(it => it * rng.between(60, 160) / 100))
    sheet = revise_around(sheet, real, at)
    held = model.holding(sheet, model.rest_of_day(real.legs, at))
    expect_nearly_fairest(sheet, least_squares(Sheet(held, sheet.seatings)))
  }

  expect sheet.tour.legs.count(leg => leg.is_flown()) == 8
}

test "a heavily loaded week whose pilots can be 128 minutes apart is dealt nearly that well" {
  expect shares.gap(deal(tight_week(280), each(0..8))) <= 140
}

// The exact search is too slow for these weeks, so each deal is held to the best of the others.
test "however tight the loads, one deal of a week comes within two minutes of another" {
  set_time_limit(120s)
  tour = tight_week(each(0..100))
  deals = List.filled_by(4, seed => deal(tour, seed)).sorted_by(dealt => model.squares(dealt))
  for dealt in deals { expect_nearly_fairest(dealt, model.squares(deals[0])) }
}

test "the largest tour's pilots come within ten minutes of each other" {
  set_time_limit(120s)
  var rng = random.new(each(0..8))
  loop {
    club = model.random_club(edit rng, max_aircraft, max_pilots)
    far = Leg { id: LegId(0), from: "A", to: "B", distance: 200 }
    if club.pilots.any(pilot => pilot.permitted.is_empty()) { continue }
    if obstacles.obstacle(club, far) is not none { continue }

    legs =
      List.filled_by(max_legs, at => Leg { ..far, id: LegId(at), distance: rng.between(50, 200) })
    expect shares.gap(deal(Tour { title: "Grand tour", club, legs }, 0)) <= 10
    return
  }
}
