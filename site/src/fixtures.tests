// Two small clubs with round figures, so that tests can work out their answers by hand.
import ./sheet { Sheet }
import ./tour { Aircraft, AircraftId, Club, Crew, Leg, LegId, Pilot, PilotId, Record, Tour }

// On 120 nm, it takes 60 minutes and needs 50 L with the reserve. That's 36 kg, which leaves 264.
pub const tourer = Aircraft {
  id: AircraftId(1),
  name: "Tourer",
  seats: 4,
  speed: 120,
  hourly_burn: 30,
  tank: 150,
  allowance: 300,
}

// On 120 nm, it takes 80 minutes and needs 40 L with the reserve. That's 29 kg, which leaves 150.
pub const trainer = Aircraft {
  id: AircraftId(2),
  name: "Trainer",
  seats: 2,
  speed: 90,
  hourly_burn: 20,
  tank: 80,
  allowance: 179,
}

// The ids differ from the positions, so that mixing them up shows.
pub const ann = PilotId(11)
pub const bob = PilotId(12)
pub const cy = PilotId(13)
pub const di = PilotId(14)

pub const small_club = Club {
  aircraft: [tourer, trainer],
  pilots: [
    Pilot { id: ann, name: "Ann", weight: 60, permitted: [tourer.id, trainer.id] },
    Pilot { id: bob, name: "Bob", weight: 100, permitted: [tourer.id] },
    Pilot { id: cy, name: "Cy", weight: 90, permitted: [tourer.id, trainer.id] },
    Pilot { id: di, name: "Di", weight: 70, permitted: [trainer.id] },
  ],
  reserve: 40,
}

pub const outward = Leg { id: LegId(21), day: "Sat", from: "Home", to: "Away", distance: 120 }

pub fn in_tourer(pilot: PilotId, passengers: List<PilotId>) -> Crew {
  Crew { aircraft: tourer.id, pilot, passengers }
}

pub fn in_trainer(pilot: PilotId, passengers: List<PilotId>) -> Crew {
  Crew { aircraft: trainer.id, pilot, passengers }
}

// On the outward leg, the Tourer has 74 kg to spare with these, and the Trainer has 20.
pub const usual_crews: List<Crew> = [in_tourer(bob, [cy]), in_trainer(di, [ann])]

// The Tourer takes 30 minutes over this, and the Trainer 40.
pub const homeward = Leg { id: LegId(22), day: "Sun", from: "Away", to: "Home", distance: 60 }

pub const weekend = Tour { title: "Weekend", club: small_club, legs: [outward, homeward] }

// Ann has 40 minutes, Bob 60, Cy 30 and Di 80.
pub fn weekend_sheet() -> Sheet {
  homeward_crews: List<Crew> = [in_tourer(cy, [bob, di]), in_trainer(ann, [])]
  Sheet(weekend, [usual_crews, homeward_crews])
}

// The Tourer takes off with 54 L, which is 39 kg, and leaves 71 kg to spare and then 1.
pub fn standard_fill_sheet() -> Sheet {
  var tour = weekend
  tour.club.aircraft[0].standard_fill = 54
  Sheet(tour, weekend_sheet().seatings)
}

// Bob's 60 minutes on the outward leg really took 65, and Di's 80 took 95.
pub const outward_record = Record { club: small_club, crews: usual_crews, minutes: [65, 95] }

// Bob has flown 65 minutes and Di 95. Ann has 40 to come, and Cy 30.
pub fn half_flown_sheet() -> Sheet {
  legs: List<Leg> = [Leg { ..outward, record: outward_record }, homeward]
  Sheet(Tour { ..weekend, legs }, weekend_sheet().seatings)
}

// On 120 nm, it takes 60 minutes and needs 53 L with the reserve. That's 39 kg, which leaves 181.
pub const wren = Aircraft {
  id: AircraftId(1),
  name: "Wren",
  seats: 2,
  speed: 120,
  hourly_burn: 30,
  tank: 100,
  allowance: 220,
}

// Ann and Bo share one two-seater, so whoever isn't flying it is riding in it.
pub const wren_club = Club {
  aircraft: [wren],
  pilots: [
    Pilot { id: PilotId(1), name: "Ann", weight: 70, permitted: [wren.id] },
    Pilot { id: PilotId(2), name: "Bo", weight: 80, permitted: [wren.id] },
  ],
  reserve: 45,
}
