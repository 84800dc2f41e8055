import icons { Icon }
import ../state
import ../tour { Reserve }
import ./forms { revise }

pub view ReserveField() {
  <div class="reserve-field">
    <Icon name={icons.fuel}/>
    <label for="reserve">"Fuel reserve on landing"</label>
    <span class="input">
      <input
        id="reserve"
        inputmode="numeric"
        value={state.club.reserve}
        on.change={set_reserve(value)}
      />
      <span>"min"</span>
    </span>
  </div>
}

fn set_reserve(minutes: Reserve) {
  revise("The reserve is now {minutes} min.", tour => tour.club.reserve = minutes)
}
