// The tour as a row of hops, which are wider for longer legs. An open leg's hop is dashed, and a
// flown leg's is thick, with a tick.
import icons { Icon }
import ../screens
import ../state
import ../tour { LegId }
import ../words

pub view Route() {
  last = state.tour.legs.last() else return

  <nav aria-label="Route">
    for leg in state.tour.legs {
      is_open = state.sheet.seating_of(leg.id) is none
      (status, icon) = if is_open {
        (", left open", icons.triangle_alert)
      } else if leg.is_flown() {
        (", flown", icons.circle_check)
      } else {
        ("", icons.plane)
      }

      <button
        class="hop plain"
        class.is-open={is_open}
        class.is-flown={leg.is_flown()}
        style.flex-grow={leg.distance}
        aria-label="{words.route(leg)}, {leg.distance} nm{status}"
        on.click={go_to_leg(leg.id)}
      >
        <span class="arc"><Icon name={icon}/></span>
        <span class="place">{leg.from}</span>
      </button>
    }
    <span class="place">{last.to}</span>
  </nav>
}

action go_to_leg(id: LegId) {
  restart if running

  screens.show(:sheet)
  await next_draw()
  at = state.tour.legs.find_where(leg => leg.id == id) else return
  Window.focus("leg-{at + 1}")
  Window.scroll_to("leg-{at + 1}")
}
