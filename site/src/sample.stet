// The tour that the page opens with. Its aircraft, people and airfields are all invented.
import ./tour { Aircraft, AircraftId, Club, Leg, LegId, Miles, Name, Pilot, PilotId, Tour, Weight }

const heron = Aircraft {
  id: AircraftId(1),
  name: "Heron",
  seats: 4,
  speed: 128,
  hourly_burn: 38,
  tank: 190,
  allowance: 385,
}

const kestrel = Aircraft {
  id: AircraftId(2),
  name: "Kestrel",
  seats: 4,
  speed: 108,
  hourly_burn: 30,
  tank: 150,
  allowance: 310,
}

const pipit = Aircraft {
  id: AircraftId(3),
  name: "Pipit",
  seats: 2,
  speed: 92,
  hourly_burn: 21,
  tank: 72,
  allowance: 195,
}

const pilots: List<Pilot> = [
  pilot(1, "Amara", 68, [heron, kestrel, pipit]),
  pilot(2, "Bernard", 104, [heron, kestrel]),
  pilot(3, "Carys", 63, [pipit]),
  pilot(4, "Dev", 86, [heron, kestrel, pipit]),
  pilot(5, "Elspeth", 74, [kestrel, pipit]),
  pilot(6, "Fergus", 97, [heron]),
  pilot(7, "Greta", 71, [heron, kestrel]),
  pilot(8, "Hiro", 79, [kestrel, pipit]),
]

// Friday's leg is beyond the Pipit's range on purpose, to show what an open leg looks like.
const legs: List<Leg> = [
  leg(1, "Mon", "Larkfield", "Saltmarsh", 96),
  leg(2, "Mon", "Saltmarsh", "Crow's Fell", 142),
  leg(3, "Tue", "Crow's Fell", "Port Ansel", 188),
  leg(4, "Wed", "Port Ansel", "Little Skerry", 54),
  leg(5, "Wed", "Little Skerry", "Tern Island", 77),
  leg(6, "Thu", "Tern Island", "Northwick", 121),
  leg(7, "Fri", "Northwick", "Abbey Sands", 268),
  leg(8, "Sat", "Abbey Sands", "Windrush", 163),
  leg(9, "Sun", "Windrush", "Larkfield", 109),
]

pub const island_week = Tour {
  title: "Larkfield Flying Club's island week",
  club: Club { aircraft: [heron, kestrel, pipit], pilots, reserve: 45 },
  legs,
}

fn pilot(id: Int, name: Name, weight: Weight, permitted: [Aircraft]) -> Pilot {
  Pilot { id: PilotId(id), name, weight, permitted: permitted.map(aircraft => aircraft.id) }
}

fn leg(id: Int, day: Str, from: Name, to: Name, distance: Miles) -> Leg {
  Leg { id: LegId(id), day, from, to, distance }
}
