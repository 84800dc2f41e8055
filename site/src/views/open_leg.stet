// Stands in for the crews of a leg that can't be flown.
import icons { Icon }
import ../changes
import ../obstacles
import ../state
import ../tour { Leg, max_legs }
import ../words
import ./leg_forms { FuelStopForm }

pub view OpenLeg(at: Size, leg: Leg) {
  var is_adding_stop = false
  live obstacle = obstacles.obstacle(state.club, leg)
  live longest = if @obstacle is some(:out_of_range(_) | :too_heavy(_)) {
    obstacles.longest_possible(state.club, leg)
  } else {
    none
  }

  <div class="open">
    <Icon name={icons.triangle_alert}/>
    <div class="why">
      <strong>"Left open"</strong>
      <p>
        match @obstacle {
          some(found) => "{words.obstacle(state.club, leg, found)}"
          none => "It can be flown. Reshuffle to fill it in."
        }
      </p>
      if @longest is some(distance) {
        <p>
          "A leg of up to {distance} nm would work{if leg.pins.is_empty() { "" } else { ", leaving its pins aside" }}."
        </p>
      }
    </div>
    if @longest is not none and state.tour.legs.size < max_legs {
      <button on.click={@is_adding_stop = true}><Icon name={icons.fuel}/>"Add a fuel stop"</button>
    }
    // A file may pin an aircraft twice, even with the same crew.
    for pin in Set.of(leg.pins) key (pin.aircraft, pin.everyone()) {
      <button on.click={changes.unpin_on_open_leg(at, pin)}>
        <Icon name={icons.pin_off}/>"Unpin {words.names(state.club, pin.everyone())}"
      </button>
    }
  </div>
  if @is_adding_stop {
    <FuelStopForm key={leg.id} leg={leg} on.close={@is_adding_stop = false}/>
  }
}
