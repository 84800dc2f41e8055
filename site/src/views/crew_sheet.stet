import ../screens
import ../sheet { Seating }
import ../state
import ../tour { Leg }
import ../words
import ./crew_box { CrewBox, Legend }
import ./fairness { Fairness }
import ./open_leg { OpenLeg }
import ./reserve { ReserveField }
import ./seat_drag { DraggedName }
import ./swap_dock { SwapDock }

pub view CrewSheet() {
  live missing = screens.still_empty(state.tour)

  if @missing.is_empty() {
    <FilledSheet/>
  } else {
    <div class="setup empty">
      <h2>"Nothing to share out yet"</h2>
      <p>"The sheet fills itself in once the tour has legs, aircraft and pilots."</p>
      <div class="row">
        for screen in @missing {
          <button on.click={screens.show(screen)}>"Add {screen.name}"</button>
        }
      </div>
    </div>
  }
}

view FilledSheet() {
  <div class="sheet">
    <div class="summary"><Fairness/><ReserveField/></div>
    <div class="legs">
      <div class="guide">
        <p>"Choose two seats on a leg to try a swap. Pin a crew to keep it."</p>
        <Legend/>
      </div>
      for at, leg in state.tour.legs {
        // allow(old-index): only the fuel stop's form waits, and it goes by the leg's id.
        <LegRow at={at} leg={leg} seating={state.sheet.seatings.get(at) else none}/>
      }
    </div>
    <DraggedName/>
  </div>
}

view LegRow(at: Size, leg: Leg, seating: Seating) {
  <section id="leg-{at + 1}" aria-label="Leg {at + 1}" tabindex="-1">
    <header>
      <span class="leg-number">{at + 1}</span>
      <h2>{words.route(leg)}</h2>
      <span class="muted">{words.day_and_distance(leg)}</span>
    </header>
    if seating is some(crews) {
      <div class="boxes">
        for column, crew in crews {
          aircraft = state.club.aircraft.get(column) else continue
          <CrewBox at={at} leg={leg} aircraft={aircraft} crew={crew} class="livery-{column}"/>
        }
      </div>
    } else {
      <OpenLeg at={at} leg={leg}/>
    }
    <SwapDock at={at}/>
  </section>
}
