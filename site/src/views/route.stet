// The tour as a row of hops, which are wider for longer legs. An open leg's hop is dashed, and a
// flown leg's is thick, with a tick.
import icons { Icon }
import ../screens
import ../state
import ../tour { LegId }
import ../words

pub view Route() {
  last = state.tour.legs.last() else return

  <nav aria-label="Route">
    for at, leg in state.tour.legs {
      status = state.sheet.status_at(at)
      (note, icon) = match status {
        :open => (", left open", icons.triangle_alert)
        :to_come(_) => ("", icons.plane)
        :flown(_) => (", flown", icons.circle_check)
      }

      <button
        class="hop plain"
        class.is-open={status is :open}
        class.is-flown={status is :flown(_)}
        style.flex-grow={leg.distance}
        aria-label="{words.route(leg)}, {leg.distance} nm{note}"
        on.click={go_to_leg(leg.id)}
      >
        <span class="arc"><Icon name={icon}/></span>
        <span class="place">{leg.from}</span>
      </button>
    }
    <span class="place">{last.to}</span>
  </nav>
}

action go_to_leg(id: LegId) {
  restart if running

  screens.show(:sheet)
  await next_draw()
  at = state.tour.position_of(id) else return
  Window.focus("leg-{at + 1}")
  Window.scroll_to("leg-{at + 1}")
}
