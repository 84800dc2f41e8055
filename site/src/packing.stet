// Fits people into aircraft. The search is exhaustive, so if it finds no way, there is none.

// A set of people, with one bit for each position in the list of pilots.
pub type Group = Int

pub fn only(position: Int) -> Group { 1 << position }

pub fn includes(group: Group, position: Int) -> Bool { (group & only(position)) != 0 }

// One aircraft on one leg. `room` is the kilograms that its fuel leaves for people, and `aboard`
// are those who have to be in it.
pub data Cabin { seats: Int, room: Int, may_fly: Group, aboard: Group = 0 }

// The weight of every possible group, which the search looks up many times over.
pub type Scales { weights: List<Int> }

pub fn Scales.new(people: [Int]) -> Scales {
  var weights: List<Int> = [0]
  for person in people { weights += weights.map(others => others + person) }

  Scales { weights }
}

// Returns who goes in each cabin, such that each has someone who may fly it and none is overfull.
pub fn pack(cabins: [Cabin], scales: Scales) -> List<Group>? {
  var waiting = scales.weights.size - 1
  for cabin in cabins { waiting = waiting & ~cabin.aboard }

  // Anyone who's too heavy for all but one cabin boards that before the search starts.
  var loaded: List<Cabin> = copy cabins
  for position in 0..scales.weights.size.trailing_zeros() {
    if not includes(waiting, position) { continue }
    person = only(position)
    at = try loaded.find_where(cabin => cabin.could_lift(person, scales))
    if loaded[at + 1..].any(cabin => cabin.could_lift(person, scales)) { continue }
    loaded[at].aboard = loaded[at].aboard | person
    waiting = waiting & ~person
  }

  fill_hardest_first(loaded, waiting, scales)
}

// Returns the packing that leaves the tightest aircraft the most load to spare.
pub fn pack_roomiest(cabins: [Cabin], scales: Scales) -> List<Group>? {
  var best = try pack(cabins, scales)
  loop {
    spare = least_spare(cabins, best, scales) else return best
    best = pack(with_more_room(cabins, -spare - 1), scales) else return best
  }
}

pub fn least_spare(cabins: [Cabin], groups: [Group], scales: Scales) -> Int? {
  List.filled_by(cabins.size, at => cabins[at].room - scales.weights[groups[at]]).min()
}

pub fn with_more_room(cabins: [Cabin], kilograms: Int) -> List<Cabin> {
  cabins.map(cabin => Cabin { ..cabin, room: cabin.room + kilograms })
}

// If the cabin with the fewest choices came last, it would be tried after every way to fill the
// rest.
fn fill_hardest_first(cabins: [Cabin], waiting: Group, scales: Scales) -> List<Group>? {
  choices = cabins.map(cabin => cabin.choices(waiting, scales))
  order = List.filled_by(cabins.size, at => at).sorted_by(at => choices[at])

  var dead_ends = Set<Int>()
  filled = try fill(order.map(at => cabins[at]), waiting, scales, edit dead_ends)
  var groups = List.filled(cabins.size, 0)
  for turn, at in order { groups[at] = filled[turn] }

  groups
}

// Tries each subset of those who are waiting in the first cabin, and the rest in the others.
fn fill(cabins: [Cabin], waiting: Group, scales: Scales, edit dead_ends: Set<Int>) -> List<Group>? {
  if not has_room_in_all(cabins, waiting, scales) { return none }
  cabin = cabins.first() else return List<Group>()
  situation = cabins.size * scales.weights.size + waiting
  if dead_ends.has(situation) { return none }

  var boarding = waiting
  loop {
    group = cabin.aboard | boarding
    if cabin.takes(group, scales) {
      if fill(cabins[1..], waiting & ~boarding, scales, edit dead_ends) is some(rest) {
        return [group] + rest
      }
    }

    if boarding == 0 { break }
    boarding = (boarding - 1) & waiting  // This is the next smaller subset.
  }

  dead_ends.add(situation)
  none
}

// How many different groups of those who are waiting could board.
fn Cabin.choices(self, waiting: Group, scales: Scales) -> Int {
  var count = 0, boarding = waiting
  loop {
    if @takes(@aboard | boarding, scales) { count += 1 }
    if boarding == 0 { return count }
    boarding = (boarding - 1) & waiting
  }
}

fn Cabin.could_lift(self, person: Group, scales: Scales) -> Bool {
  scales.weights[@aboard | person] <= @room
}

fn Cabin.takes(self, group: Group, scales: Scales) -> Bool {
  scales.weights[group] <= @room and (group & @may_fly) != 0 and group.count_ones() <= @seats
}

fn has_room_in_all(cabins: [Cabin], waiting: Group, scales: Scales) -> Bool {
  waiting.count_ones() <= cabins.sum(cabin => cabin.seats - cabin.aboard.count_ones())
    and scales.weights[waiting] <= cabins.sum(cabin => cabin.room - scales.weights[cabin.aboard])
}
