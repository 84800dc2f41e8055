// How long a leg takes, and how much fuel it needs and carries. Every rounding goes to the safe
// side.
import ./tour { Aircraft, Miles, Reserve }

// The weight of avgas.
const grams_per_liter = 720

// What keeps an aircraft from taking off with all the fuel that's needed.
pub type Shortage = tanks(liters_short: Int) | standard_fill(liters_short: Int)

// The kilograms of fuel aboard, by what they're for. Only a standard fill has any extra.
pub data Weights { for_leg: Int, reserve: Int, extra: Int }

// The time in still air, rounded up to a whole minute.
pub fn minutes(aircraft: Aircraft, distance: Miles) -> Int {
  claim (result - 1) * aircraft.speed < distance * 60 <= result * aircraft.speed
  claim 1 <= result <= 4000

  (distance * 60).ceil_div(aircraft.speed)
}

// The fuel for the leg and the reserve, rounded up to a whole liter.
pub fn needed(aircraft: Aircraft, distance: Miles, reserve: Reserve) -> Int {
  spec endurance = minutes(aircraft, distance) + reserve
  claim (result - 1) * 60 < endurance * aircraft.hourly_burn <= result * 60

  ((minutes(aircraft, distance) + reserve) * aircraft.hourly_burn).ceil_div(60)
}

// The fuel that's aboard at takeoff. A standard fill is never topped up, so it may not be enough.
pub fn aboard(aircraft: Aircraft, distance: Miles, reserve: Reserve) -> Int {
  claim if aircraft.standard_fill is some(fill) {
    result == fill
  } else {
    result == needed(aircraft, distance, reserve)
  }

  aircraft.standard_fill else needed(aircraft, distance, reserve)
}

// The tanks are blamed whenever they're too small, since a larger fill wouldn't help then.
pub fn shortage(aircraft: Aircraft, distance: Miles, reserve: Reserve) -> Shortage? {
  need = needed(aircraft, distance, reserve)
  if need > aircraft.tank { return :tanks(need - aircraft.tank) }
  fill = try aircraft.standard_fill
  if need > fill { :standard_fill(need - fill) } else { none }
}

pub fn has_range(aircraft: Aircraft, distance: Miles, reserve: Reserve) -> Bool {
  spec need = needed(aircraft, distance, reserve)
  claim result == (need <= aircraft.tank and need <= aboard(aircraft, distance, reserve))

  shortage(aircraft, distance, reserve) is none
}

// What this many liters weigh, rounded up to a whole kilogram.
pub fn weight(volume: Int) -> Int {
  claim (result - 1) * 100 < volume * 72 <= result * 100

  (volume * grams_per_liter).ceil_div(1000)
}

// Each part is what it adds to the rounded weight of those before it, so that they add up.
pub fn weights(aircraft: Aircraft, distance: Miles, reserve: Reserve) -> Weights {
  spec total = result.for_leg + result.reserve + result.extra
  claim (total - 1) * 100 < aboard(aircraft, distance, reserve) * 72 <= total * 100

  // The leg itself burns what it would need if there were no reserve.
  for_leg = weight(needed(aircraft, distance, 0))
  with_reserve = weight(needed(aircraft, distance, reserve))
  in_all = weight(aboard(aircraft, distance, reserve))
  Weights { for_leg, reserve: with_reserve - for_leg, extra: in_all - with_reserve }
}
