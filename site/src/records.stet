// Marking a leg as flown, correcting its minutes, and unmarking it. Each gives the tour to share
// out next. `minutes` are the real ones, in the order of the leg's crews.
import ./pruning { are_what_remains }
import ./rules { has_sound_record }
import ./sheet { Sheet }
import ./tour { Leg, Minutes, Record, Tour, differs_only_at }

// An open leg can't be marked, and nor can one that's flown already.
pub fn marked(sheet: Sheet, at: Size, minutes: List<Minutes>) -> Tour {
  require at < sheet.seatings.size
  require if sheet.seatings[at] is some(crews) { minutes.size == crews.size }

  // The record has today's figures and the crews that are on the sheet, whatever the minutes are.
  spec before = sheet.tour.legs[at]
  claim differs_only_at(result, sheet.tour, at)
  claim if sheet.seatings[at] is some(crews) {
    result.legs[at] == (Leg { ..before, record: result.legs[at].record })
      and result.legs[at].record is some(record)
      and record.club == sheet.tour.club
      and record.crews == crews
      and record.minutes == minutes
  } else {
    result.legs[at] == before
  }

  claim has_sound_record(result.legs[at])

  var tour = copy sheet.tour
  if sheet.seatings[at] is some(crews) {
    tour.legs[at].record = Record { club: sheet.tour.club, crews, minutes }
  }

  tour
}

pub fn corrected(tour: Tour, at: Size, minutes: List<Minutes>) -> Tour {
  require at < tour.legs.size
  require tour.legs[at].record is some(record) and minutes.size == record.crews.size

  // Nothing but the minutes changes.
  claim differs_only_at(result, tour, at)
  claim result.legs[at] == (Leg { ..tour.legs[at], record: result.legs[at].record })
  claim result.legs[at].record is some(now)
    and tour.legs[at].record is some(was)
    and now.club == was.club
    and now.crews == was.crews
    and now.minutes == minutes

  var next = copy tour
  if edit next.legs[at].record is some(record) { record.minutes = minutes }
  next
}

// A flown leg's pins stand still, so this is when they lose whoever has left since.
pub fn unmarked(tour: Tour, at: Size) -> Tour {
  require at < tour.legs.size

  spec before = tour.legs[at]
  claim differs_only_at(result, tour, at)
  claim result.legs[at] == (Leg { ..before, record: none, pins: result.legs[at].pins })
  claim are_what_remains(result.legs[at].pins, before.pins, tour.club)

  var next = copy tour
  next.legs[at] = Leg {
    ..tour.legs[at],
    record: none,
    pins: pruning.within_club(tour.legs[at].pins, tour.club),
  }

  next
}
