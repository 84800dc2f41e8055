// How long a leg takes, and how much fuel it needs and carries. Every rounding goes to the safe
// side.
import ./tour { Aircraft, Miles, Reserve }

// The weight of avgas.
const grams_per_liter = 720

// The time in still air, rounded up to a whole minute.
pub fn minutes(aircraft: Aircraft, distance: Miles) -> Int {
  claim (result - 1) * aircraft.speed < distance * 60 <= result * aircraft.speed
  claim 1 <= result <= 4000

  (distance * 60).ceil_div(aircraft.speed)
}

// The fuel for the leg and the reserve, rounded up to a whole liter.
pub fn needed(aircraft: Aircraft, distance: Miles, reserve: Reserve) -> Int {
  spec endurance = minutes(aircraft, distance) + reserve
  claim (result - 1) * 60 < endurance * aircraft.hourly_burn <= result * 60

  ((minutes(aircraft, distance) + reserve) * aircraft.hourly_burn).ceil_div(60)
}

// The fuel that's aboard at takeoff. A standard fill is never topped up, so it may not be enough.
pub fn liters(aircraft: Aircraft, distance: Miles, reserve: Reserve) -> Int {
  claim if aircraft.standard_fill is some(fill) {
    result == fill
  } else {
    result == needed(aircraft, distance, reserve)
  }

  aircraft.standard_fill else needed(aircraft, distance, reserve)
}

// Whether it can take off with all the fuel that's needed.
pub fn has_range(aircraft: Aircraft, distance: Miles, reserve: Reserve) -> Bool {
  spec need = needed(aircraft, distance, reserve)
  claim result == (need <= aircraft.tank and need <= liters(aircraft, distance, reserve))

  needed(aircraft, distance, reserve) <= (aircraft.standard_fill else aircraft.tank)
}

// What this many liters weigh, rounded up to a whole kilogram.
pub fn weight(volume: Int) -> Int {
  claim (result - 1) * 100 < volume * 72 <= result * 100

  (volume * grams_per_liter).ceil_div(1000)
}
