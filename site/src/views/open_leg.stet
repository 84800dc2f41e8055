// Stands in for the crews of a leg that can't be flown.
import icons { Icon }
import ../obstacles
import ../state
import ../tour { Leg }
import ../words

pub view OpenLeg(at: Size, leg: Leg) {
  live obstacle = obstacles.obstacle(state.club, leg)
  live longest = if @obstacle is some(:out_of_range(_) | :too_heavy(_)) {
    obstacles.longest_possible(state.club, leg)
  } else {
    none
  }

  <div class="open">
    <Icon name={icons.triangle_alert}/>
    <div class="why">
      <strong>"Left open"</strong>
      <p>
        match @obstacle {
          some(found) => "{words.obstacle(state.club, leg, found)}"
          none => "It can be flown. Reshuffle to fill it in."
        }
      </p>
      if @longest is some(distance) { <p>"A leg of up to {distance} nm would work."</p> }
    </div>
    for pin in leg.pins {
      <button on.click={state.unpin(at, pin)}>
        <Icon name={icons.pin_off}/>"Unpin {words.names(state.club, pin.everyone())}"
      </button>
    }
  </div>
}
