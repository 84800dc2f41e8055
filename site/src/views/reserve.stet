import icons { Icon }
import widgets/toasts
import ../changes
import ../screens
import ../state
import ../tour { Reserve }

var is_refused = false

pub view ReserveField() {
  // It's none while the field's text doesn't read as a reserve.
  var entry: Reserve? = state.club.reserve

  task follow_the_tour {
    restart on state.club.reserve

    @entry = state.club.reserve
  }

  fn finish_entry() {
    match @entry {
      some(minutes) => set_reserve(minutes)
      none => refuse()
    }

    @entry = state.club.reserve
  }

  <div class="reserve-field">
    <Icon name={icons.fuel}/>
    <label for="reserve">"Fuel reserve on landing"</label>
    <span class="input">
      // Typing the same reserve again answers a refusal too, but doesn't count as a change.
      <input
        id="reserve"
        inputmode="numeric"
        value={edit @entry}
        on.input={if @entry == state.club.reserve { @is_refused = false }}
        on.change={finish_entry()}
      />
      <span>"min"</span>
    </span>
  </div>
}

fn set_reserve(minutes: Reserve) {
  changes.edit_tour("The reserve is now {minutes} min.", tour => tour.club.reserve = minutes)
}

fn refuse() {
  @is_refused = true
  explain_refusal.restart()
}

// The message stays on every screen, until she dismisses it or this is stopped.
task explain_refusal {
  run while @is_refused

  message = "Enter a whole number from 0 to 240. The reserve is still {state.club.reserve} min."
  if await toasts.show_with_button(message, "Try again", kind: :error, duration: 0s) {
    screens.show(:sheet)
    Window.focus("reserve")
  }
}

task drop_stale_refusal {
  restart on state.club.reserve

  @is_refused = false
}
