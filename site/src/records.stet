// Marking a leg as flown, correcting its minutes, and unmarking it. Each gives the tour to share
// out next. `minutes` are the real ones, in the order of the leg's crews.
import ./rules { has_sound_record }
import ./sheet { Sheet }
import ./tour { Club, Crew, Leg, Minutes, Record, Tour }

// An open leg can't be marked, and nor can one that's flown already.
pub fn marked(sheet: Sheet, at: Size, minutes: List<Minutes>) -> Tour {
  require at < sheet.seatings.size
  require if sheet.seatings[at] is some(crews) { minutes.size == crews.size }

  // The record has today's figures and the crews that are on the sheet, whatever the minutes are.
  spec before = sheet.tour.legs[at]
  claim differs_only_at(result, sheet.tour, at)
  claim if sheet.seatings[at] is some(crews) {
    result.legs[at] == (Leg { ..before, record: result.legs[at].record })
      and result.legs[at].record is some(record)
      and record.club == sheet.tour.club
      and record.crews == crews
      and record.minutes == minutes
  } else {
    result.legs[at] == before
  }

  claim has_sound_record(result.legs[at])

  var tour = copy sheet.tour
  if sheet.seatings[at] is some(crews) {
    tour.legs[at].record = Record { club: sheet.tour.club, crews, minutes }
  }

  tour
}

pub fn corrected(tour: Tour, at: Size, minutes: List<Minutes>) -> Tour {
  require at < tour.legs.size
  require tour.legs[at].record is some(record) and minutes.size == record.crews.size

  // Nothing but the minutes changes.
  claim differs_only_at(result, tour, at)
  claim result.legs[at] == (Leg { ..tour.legs[at], record: result.legs[at].record })
  claim result.legs[at].record is some(now)
    and tour.legs[at].record is some(was)
    and now.club == was.club
    and now.crews == was.crews
    and now.minutes == minutes

  var next = copy tour
  if edit next.legs[at].record is some(record) { record.minutes = minutes }
  next
}

// A flown leg's pins stand still, so this is when they lose whoever has left since.
pub fn unmarked(tour: Tour, at: Size) -> Tour {
  require at < tour.legs.size

  spec before = tour.legs[at]
  claim differs_only_at(result, tour, at)
  claim result.legs[at] == (Leg { ..before, record: none, pins: result.legs[at].pins })
  claim are_what_remains(result.legs[at].pins, before.pins, tour.club)

  var next = copy tour
  next.legs[at] = Leg {
    ..tour.legs[at],
    record: none,
    pins: remaining(tour.legs[at].pins, tour.club),
  }

  next
}

fn remaining(pins: [Crew], club: Club) -> List<Crew> {
  claim are_what_remains(result, pins, club)

  kept = pins.filter(pin => club.has_aircraft(pin.aircraft) and club.has_pilot(pin.pilot))
  kept.map(pin => Crew { ..pin, passengers: pin.passengers.filter(id => club.has_pilot(id)) })
}

// A pin goes with its aircraft or its pilot, and a passenger who has gone just leaves it.
spec fn are_what_remains(pins: [Crew], before: [Crew], club: Club) -> Bool {
  kept = before.filter(
    pin => club.aircraft.any(it => it.id == pin.aircraft)
      and club.pilots.any(it => it.id == pin.pilot)
  )
  pins.size == kept.size and every at, pin in kept {
    pins[at].aircraft == pin.aircraft
      and pins[at].pilot == pin.pilot
      and pins[at].passengers == pin.passengers.filter(id => club.pilots.any(it => it.id == id))
  }
}

pub spec fn differs_only_at(tour: Tour, before: Tour, at: Size) -> Bool {
  tour.title == before.title
    and tour.club == before.club
    and tour.legs.size == before.legs.size
    and every other, leg in before.legs { other == at or tour.legs[other] == leg }
}
