// Dragging someone to another seat, which is the same as choosing the two seats in turn.
import page
import extra/sortable/dragging
import ../state
import ../swaps { Target }
import ../trying { Held }
import ../words

pub live drag = dragging.drag<Held>(
  on.lift: trying.pick_up(value),
  on.follow: trying.aim(seat_under_pointer()),
  on.drop: if trying.swap is none { trying.cancel() },
  on.cancel: trying.cancel(),
)

// Each seat has this as its `data-seat`, so that it can be found on the screen.
pub fn tag(seat: Target) -> Text {
  match seat {
    :person(id) => "person-{Int(id)}"
    :empty_seat(id) => "empty-{Int(id)}"
  }
}

fn seat_under_pointer() -> Target? {
  leg = "#leg-{(try trying.held).at + 1}"
  for pilot in state.club.pilots {
    seat = Target.person(pilot.id)
    if is_under_pointer("{leg} [data-seat='{tag(seat)}']") { return seat }
  }

  for aircraft in state.club.aircraft {
    seat = Target.empty_seat(aircraft.id)
    for number in 1..=aircraft.seats {
      if is_under_pointer("{leg} [data-seat='{tag(seat)}']:nth-child({number})") { return seat }
    }
  }

  none
}

fn is_under_pointer(selector: Str) -> Bool {
  box = page.rect(selector) else return false
  box.x <= @drag.pointer.x <= box.x + box.width and box.y <= @drag.pointer.y <= box.y + box.height
}

// The name that follows the pointer.
pub view DraggedName() {
  if @drag.is_lifted and trying.held is some(held) {
    <div
      class="dragged"
      aria-hidden="true"
      style.left="{@drag.pointer.x}px"
      style.top="{@drag.pointer.y}px"
    >
      {words.name(state.club, held.mover)}
    </div>
  }
}
