// How long a leg takes, and how much fuel it needs. Every rounding goes to the safe side.
import ./tour { Aircraft, Miles, Reserve }

// The weight of avgas.
const grams_per_liter = 720

// The time in still air, rounded up to a whole minute.
pub fn minutes(aircraft: Aircraft, distance: Miles) -> Int {
  claim (result - 1) * aircraft.speed < distance * 60 <= result * aircraft.speed
  claim 1 <= result <= 4000

  (distance * 60).ceil_div(aircraft.speed)
}

// The fuel to have aboard at takeoff, for the leg and the reserve, rounded up to a whole liter.
pub fn liters(aircraft: Aircraft, distance: Miles, reserve: Reserve) -> Int {
  spec endurance = minutes(aircraft, distance) + reserve
  claim (result - 1) * 60 < endurance * aircraft.hourly_burn <= result * 60

  ((minutes(aircraft, distance) + reserve) * aircraft.hourly_burn).ceil_div(60)
}

// What that fuel weighs, rounded up to a whole kilogram.
pub fn weight(aircraft: Aircraft, distance: Miles, reserve: Reserve) -> Int {
  claim (result - 1) * 100 < liters(aircraft, distance, reserve) * 72 <= result * 100

  (liters(aircraft, distance, reserve) * grams_per_liter).ceil_div(1000)
}
