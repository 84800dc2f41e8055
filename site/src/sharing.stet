// Chooses who flies what, so that everyone's minutes come out as nearly equal as it can get them.
//
// There are too many lineups to try them all, so this uses simulated annealing. It hands controls
// from one pilot to another at random, and grows less and less willing to accept a step that makes
// things worse.
import random { Rng }
import ./packing { Cabin, Scales, includes }
import ./seating { Lineup }

// A longer tour has to cool more slowly, so a round has this many steps for each stage.
const steps_per_stage = 850

// One round can get stuck far from the fairest, so there are as many as these limits allow.
const max_rounds = 48
const max_steps = 300_000
const max_packings = 15_000

// A leg that can be flown. `minutes` is how long each aircraft takes over it.
pub data Stage { cabins: List<Cabin>, minutes: List<Int> }

// One step of the search, which gives the controls of one aircraft on one stage to a pilot.
data Handover { stage: Int, aircraft: Int, pilot: Int }

type Search {
  stages: [Stage],
  scales: read Scales,
  rng: Rng,
  lineups: List<Lineup>,
  totals: List<Int>,
  workable: List<List<Lineup>>,      // For each stage, the lineups that are known to work.
  verdicts: Map<Int, Bool> = Map(),  // Whether the passengers fit, for each lineup that was tried.
}

// `settled` has the minutes that each pilot has already. `start` has a workable lineup for each
// stage. So does the result, which is the same as `start` unless something fairer was found.
pub fn even_out(
  stages: [Stage],
  scales: Scales,
  settled: [Int],
  start: [Lineup],
  seed: Int,
) -> List<Lineup> {
  var best: List<Lineup> = copy start
  longest = stages.flat_map(stage => stage.minutes).max() else return best

  var search = Search {
    stages,
    scales,
    rng: random.new(seed),
    lineups: copy start,
    totals: copy settled,
    workable: start.map(lineup => List.filled(1, lineup)),
  }

  for at in 0..stages.size { search.count(at, 1) }

  steps = steps_per_stage * stages.size
  var least = search.unevenness()
  for _ in 0..min(max_rounds, max_steps / steps) {
    if search.verdicts.size > max_packings { break }
    for step in 0..steps {
      search.try_step(temperature(F64(step) / F64(steps), longest))
      if search.unevenness() < least {
        least = search.unevenness()
        best = search.lineups
      }
    }
  }

  best
}

// Each round starts hot enough to give away the longest flight, and cools to a single minute.
fn temperature(progress: F64, longest: Int) -> F64 { F64(longest * longest).pow(1.0 - progress) }

// The minutes add up to the same whoever flies, so their squares are least when they're most even.
fn Search.unevenness(self) -> Int { @totals.sum(minutes => minutes * minutes) }

fn Search.try_step(edit self, heat: F64) {
  before = @unevenness()
  way_back = @shake()

  worse_by = F64(@unevenness() - before)
  is_wanted = worse_by <= 0.0 or @rng.chance((-worse_by / heat).exp())
  if is_wanted and way_back.all(handover => @is_workable(handover.stage)) { return }

  for handover in reverse way_back { _ = @hand_over(handover) }
}

// Makes a few random handovers, and returns those that would undo them.
fn Search.shake(edit self) -> List<Handover> {
  first = @random_handover()
  match @rng.below(8) {
    0 => [@hand_over(first)]

    // On a tight leg, the next workable lineup may be several handovers away.
    1 => List.filled_by(@lineups[first.stage].size, aircraft => {
      @hand_over(Handover { ..first, aircraft, pilot: @rng.below(@totals.size) })
    })

    // Few of those work there, so it's often better to go back to one that did.
    2..=4 => {
      known = @rng.below(@workable[first.stage].size)
      List.filled_by(@lineups[first.stage].size, aircraft => {
        @hand_over(Handover { ..first, aircraft, pilot: @workable[first.stage][known][aircraft] })
      })
    }

    // Two pilots trade flights.
    else => {
      second = @random_handover()
      relieved = @hand_over(Handover { ..first, pilot: @lineups[second.stage][second.aircraft] })
      [relieved, @hand_over(Handover { ..second, pilot: relieved.pilot })]
    }
  }
}

fn Search.random_handover(edit self) -> Handover {
  stage = @rng.below(@stages.size)
  Handover { stage, aircraft: @rng.below(@lineups[stage].size), pilot: @rng.below(@totals.size) }
}

// If the new pilot was flying another aircraft on that stage, the one who's relieved takes it.
// Returns the handover that undoes this one.
fn Search.hand_over(edit self, handover: Handover) -> Handover {
  Handover { stage, aircraft, pilot } = handover
  relieved = @lineups[stage][aircraft]

  @count(stage, -1)
  if @lineups[stage].find(pilot) is some(other) { @lineups[stage][other] = relieved }
  @lineups[stage][aircraft] = pilot
  @count(stage, 1)

  Handover { ..handover, pilot: relieved }
}

// Adds a stage's minutes to its pilots' totals, or with a sign of -1, takes them off.
fn Search.count(edit self, stage: Int, sign: Int) {
  for aircraft, minutes in @stages[stage].minutes {
    @totals[@lineups[stage][aircraft]] += sign * minutes
  }
}

fn Search.is_workable(edit self, stage: Int) -> Bool {
  cabins = @stages[stage].cabins
  var code = stage
  for aircraft, pilot in @lineups[stage] {
    if not includes(cabins[aircraft].may_fly, pilot) { return false }
    code = code * @totals.size + pilot
  }

  if @verdicts.get(code) is some(verdict) { return verdict }
  fits = packing.pack(seating.flown_by(cabins, @lineups[stage]), @scales) is not none
  @verdicts[code] = fits
  if fits { @workable[stage].push(@lineups[stage]) }
  fits
}
