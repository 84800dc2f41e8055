import ../screens
import ../sheet { Status }
import ../state
import ../tour { Leg }
import ../words
import ./crew_box { CrewBox, FlownBox, Legend }
import ./fairness { Fairness }
import ./landing { FlownBadge, Landing }
import ./open_leg { OpenLeg }
import ./reserve { ReserveField }
import ./seat_drag { DraggedName }
import ./swap_dock { SwapDock }

pub view CrewSheet() {
  live missing = screens.still_empty(state.tour)

  if not @missing.is_empty() {
    <div class="setup empty">
      <h2>"Nothing to share out yet"</h2>
      <p>"The sheet fills itself in once the tour has legs, aircraft and pilots."</p>
      <div class="row">
        for screen in @missing {
          <button on.click={screens.show(screen)}>"Add {screen.name}"</button>
        }
      </div>
    </div>
  }

  // Flown legs still show after every pilot or aircraft has gone home.
  if @missing.is_empty() or state.tour.has_begun() { <SummaryAndLegs/> }
}

view SummaryAndLegs() {
  <div class="sheet">
    <div class="summary"><Fairness/><ReserveField/></div>
    <div class="legs">
      <div class="guide">
        <p>"Choose two seats on a leg to try a swap. Pin a crew to keep it."</p>
        <Legend/>
      </div>
      for at, leg in state.tour.legs {
        // allow(old-index): only forms wait, and they close if the sheet changes.
        <LegRow at={at} leg={leg} status={state.sheet.status_at(at)}/>
      }
    </div>
    <DraggedName/>
  </div>
}

view LegRow(at: Size, leg: Leg, status: Status) {
  <section id="leg-{at + 1}" aria-label="Leg {at + 1}" tabindex="-1">
    <header>
      <span class="leg-number">{at + 1}</span>
      <h2>{words.route(leg)}</h2>
      <span class="muted">{words.day_and_distance(leg)}</span>
      if status is :flown(_) { <FlownBadge/> }
      if words.own_reserve(state.club, leg) is some(note) {
        <span class="own-reserve">{note}</span>
      }
    </header>
    // Once everyone and everything has gone home, a leg to come has nothing to record.
    if status.crews() is some(crews) and (status is :flown(_) or not crews.is_empty()) {
      <Landing at={at} leg={leg} crews={crews}/>
    }
    match status {
      :open => <OpenLeg at={at} leg={leg}/>
      :to_come(crews) => <div class="boxes">
        for column, crew in crews {
          aircraft = state.club.aircraft.get(column) else continue
          <CrewBox at={at} leg={leg} aircraft={aircraft} crew={crew} class="livery-{column}"/>
        }
      </div>
      :flown(record) => <div class="boxes">
        for column, crew in record.crews {
          <FlownBox
            club={record.club}
            leg={leg}
            aircraft={record.club.aircraft[column]}
            crew={crew}
            minutes={record.minutes[column]}
            class="livery-{state.livery(crew.aircraft)}"
          />
        }
      </div>
    }
    <SwapDock at={at}/>
  </section>
}
