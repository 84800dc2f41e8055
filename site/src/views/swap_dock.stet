// Shows what the swap that's being tried would do.
import icons { Icon }
import ../state
import ../swaps { Effect, Swap }
import ../trying
import ../words
import ./seat_drag

// It floats over the page, but is drawn after its own leg so that the Tab key reaches it next.
pub view SwapDock(at: Size) {
  held = trying.held else return

  if held.at != at { return }

  mover = words.name(state.club, held.mover)

  <section
    class="dock"
    class.faded={seat_drag.drag.is_lifted and trying.swap is none}
    aria-label="Swap"
  >
    <div class="outcome" role="status">
      if trying.swap is some(swap) {
        <h2>"Leg {swap.at + 1}: {words.swap(state.club, swap)}"</h2>
        <Gains swap={swap}/>
        for effect in swap.effects(state.sheet) key effect.aircraft.id {
          <Verdict effect={effect}/>
        }
      } else {
        <h2>"Leg {held.at + 1}: where should {mover} go?"</h2>
        <p class="muted">"Choose another seat on this leg. Those with a tick would work."</p>
      }
    </div>
    <div class="row">
      <button class="ghost" on.click={trying.cancel()}>"Cancel"</button>
      if trying.swap is some(swap) {
        is_refused = not swap.is_allowed(state.sheet)
        <button disabled={is_refused} on.click={trying.make(and_pin: true)}>"Swap and pin"</button>
        <button class="primary" disabled={is_refused} on.click={trying.make()}>
          "Make the swap"
        </button>
      }
    </div>
  </section>
}

view Gains(swap: Swap) {
  affected = state.club.pilots.filter(pilot => swap.gain(state.sheet, pilot.id) != 0)

  if affected.is_empty() {
    <p class="gain"><Icon name={icons.equal}/>"Nobody's minutes change."</p>
  }
  for pilot in affected.sorted_by(it => -swap.gain(state.sheet, it.id)) {
    gain = swap.gain(state.sheet, pilot.id)
    <p class="gain">
      <Icon name={if gain > 0 { icons.plane_takeoff } else { icons.plane_landing }}/>
      <span>
        <strong>"{pilot.name} {if gain > 0 { "gains" } else { "loses" }} {gain.abs()} min"</strong>
        ", for {state.sheet.minutes(pilot.id) + gain} in all."
      </span>
    </p>
  }
}

view Verdict(effect: Effect) {
  is_fine = effect.fault is none and not effect.is_pinned

  <p class="verdict" class.success={is_fine} class.danger={not is_fine}>
    <Icon name={if is_fine { icons.circle_check } else { icons.circle_x }}/>
    {words.effect(state.club, effect)}
  </p>
}
