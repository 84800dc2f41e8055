// The cabin of one aircraft, with the pilot in the front left seat. Until the leg is flown, each
// seat is a button, for swaps.
import icons { Icon }
import ../state
import ../swaps { Target }
import ../tour { Aircraft, Club, Crew }
import ../trying { Held }
import ./seat_drag

pub view Seats(at: Size, aircraft: Aircraft, crew: Crew) {
  place = "{aircraft.name} on leg {at + 1}"
  people = crew.everyone().filter_map(id => state.club.pilot(id))

  <div class="cabin">
    for position, person in people key position {
      is_flying = person.id == crew.pilot
      doing = if is_flying { "flying" } else { "riding in" }
      <Seat
        at={at}
        seat={:person(person.id)}
        class.flying={is_flying}
        aria-label="{person.name}, {doing} {place}"
      >
        if is_flying { <Icon name={icons.plane}/> }
        <span class="name">{person.name}</span>
        <small>"{person.weight} kg"</small>
      </Seat>
    }
    for position in people.size..aircraft.seats {
      <Seat
        at={at}
        seat={:empty_seat(aircraft.id)}
        class="vacant"
        aria-label="Empty seat {position + 1} in {place}"
      >
        "Empty"
      </Seat>
    }
  </div>
}

pub view FlownSeats(club: Club, aircraft: Aircraft, crew: Crew) {
  people = crew.everyone().filter_map(id => club.pilot(id))

  <div class="cabin">
    for person in people {
      is_flying = person.id == crew.pilot
      <div class="seat" class.flying={is_flying}>
        if is_flying {
          <Icon name={icons.plane} role="img" aria-label="At the controls"/>
        }
        <span class="name">{person.name}</span>
        <small>"{person.weight} kg"</small>
      </div>
    }
    for _ in people.size..aircraft.seats { <div class="seat vacant">"Empty"</div> }
  </div>
}

view Seat(at: Size, seat: Target, children: view(), ...button) {
  live swap = trying.swap_with(at, seat)
  live would_work = @swap.map(it => it.is_allowed(state.sheet))
  live is_held = seat is :person(mover) and trying.held == Held { at, mover }

  <button
    class="seat plain"
    class.works={@would_work == true}
    class.refused={@would_work == false}
    aria-pressed={@is_held or (@swap is not none and @swap == trying.swap)}
    disabled={seat is :empty_seat(_) and @swap is none}
    data-seat={seat_drag.tag(seat)}
    on.pointerdown={
      if seat is :person(mover) { seat_drag.drag.begin(Held { at, mover }, event.handle) }
    }
    on.touchmove={if seat_drag.drag.is_lifted { event.prevent_default() }}
    on.click={trying.choose(at, seat)}
    ...
  >
    children()
  </button>
}
