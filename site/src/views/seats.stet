// The cabin of one aircraft, with the pilot in the front left seat.
import icons { Icon }
import ../state
import ../tour { Aircraft, Crew }

pub view Seats(aircraft: Aircraft, crew: Crew) {
  <div class="cabin">
    for id in crew.everyone() key Int(id) {
      person = state.club.pilots.first_where(pilot => pilot.id == id) else continue
      <div class="seat" class.flying={id == crew.pilot}>
        if id == crew.pilot { <Icon name={icons.plane}/> }
        <span class="name">{person.name}</span>
        <small>"{person.weight} kg"</small>
      </div>
    }
    for _ in crew.everyone().size..aircraft.seats {
      <div class="seat vacant">"Empty"</div>
    }
  </div>
}
