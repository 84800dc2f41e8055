import ../state
import ../sheet { Seating }
import ../tour { Leg }
import ../words
import ./crew_box { CrewBox, Legend }
import ./fairness { Fairness }
import ./open_leg { OpenLeg }
import ./reserve { ReserveField }
import ./swap_dock { SwapDock }

pub view CrewSheet() {
  <div class="sheet">
    <div class="summary"><Fairness/><ReserveField/></div>
    <div class="legs">
      <div class="guide">
        <p>"Choose two seats on a leg to try a swap. Pin a crew to keep it."</p>
        <Legend/>
      </div>
      for at, leg in state.tour.legs {
        <LegRow at={at} leg={leg} seating={state.sheet.seatings.get(at) else none}/>
      }
    </div>
  </div>
}

view LegRow(at: Size, leg: Leg, seating: Seating) {
  <section id="leg-{at + 1}" aria-label="Leg {at + 1}" tabindex="-1">
    <header>
      <span class="leg-number">{at + 1}</span>
      <h2>{words.route(leg)}</h2>
      <span class="muted">{words.day_and_distance(leg)}</span>
    </header>
    if seating is some(crews) {
      <div class="boxes">
        for column, crew in crews {
          aircraft = state.club.aircraft.get(column) else continue
          <CrewBox at={at} leg={leg} aircraft={aircraft} crew={crew} class="livery-{column}"/>
        }
      </div>
    } else {
      <OpenLeg at={at} leg={leg}/>
    }
    <SwapDock at={at}/>
  </section>
}
