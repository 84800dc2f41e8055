// One aircraft on one leg: who's aboard, and how much load is left.
import icons { Icon }
import ../changes
import ../fuel
import ../rules
import ../state
import ../tour { Aircraft, Club, Crew, Leg }
import ./seats { FlownSeats, Seats }

// With fewer kilograms than this to spare, the figure stands out.
const tight_margin = 10

pub view CrewBox(at: Size, leg: Leg, aircraft: Aircraft, crew: Crew, ...article) {
  live is_pinned = leg.pins.has(crew)

  <article class="box" class.pinned={@is_pinned} ...>
    <header>
      <h3>{aircraft.name}</h3>
      <span class="time">"{fuel.minutes(aircraft, leg.distance)} min"</span>
      // A press that leaves the reserve's field may change the crew. The key then drops its click.
      <button
        key={crew.everyone()}
        class="pin ghost small"
        aria-label="Pin the crew of {aircraft.name} on leg {at + 1}"
        aria-pressed={@is_pinned}
        on.click={if @is_pinned { changes.unpin(at, crew) } else { changes.pin(at, crew) }}
      >
        <Icon name={icons.pin}/>
        if @is_pinned { "Pinned" } else { "Pin" }
      </button>
    </header>
    <Seats at={at} aircraft={aircraft} crew={crew}/>
    <Load club={state.club} leg={leg} aircraft={aircraft} crew={crew}/>
  </article>
}

// `club` has the figures that the leg was flown with, and `minutes` are the real ones.
pub view FlownBox(club: Club, leg: Leg, aircraft: Aircraft, crew: Crew, minutes: Int, ...article) {
  <article class="box flown" ...>
    <header>
      <h3>{aircraft.name}</h3>
      <span class="time">
        <strong>"{minutes} min flown"</strong>", {fuel.minutes(aircraft, leg.distance)} planned"
      </span>
    </header>
    <FlownSeats club={club} aircraft={aircraft} crew={crew}/>
    <Load club={club} leg={leg} aircraft={aircraft} crew={crew}/>
  </article>
}

view Load(club: Club, leg: Leg, aircraft: Aircraft, crew: Crew) {
  people = rules.crew_weight(club, crew)
  fuel.Weights { for_leg, reserve, extra } = fuel.weights(aircraft, leg.distance, club.reserve)
  liters = fuel.aboard(aircraft, leg.distance, club.reserve)
  spare = rules.load_to_spare(club, aircraft, leg.distance, crew)
  has_fill = aircraft.standard_fill is not none
  beyond = if has_fill { " + extra fuel {extra} kg" } else { "" }
  sum = "Crew {people} kg + leg fuel {for_leg} kg + reserve {reserve} kg{beyond}, of {aircraft.allowance} kg"

  <div class="gauge" role="img" tabindex="0" aria-label={sum} data-tip={sum}>
    <span class="people" style.flex-grow={people}></span>
    <span class="for-leg" style.flex-grow={for_leg}></span>
    <span class="reserve" style.flex-grow={reserve}></span>
    if has_fill { <span class="extra" style.flex-grow={extra}></span> }
    <span style.flex-grow={spare}></span>
  </div>
  <footer>
    <span class="fuel">"{liters} L {if has_fill { "standard fill" } else { "with reserve" }}"</span>
    <strong class="spare" class.warning={spare < tight_margin}>"{spare} kg to spare"</strong>
  </footer>
}

pub view Legend() {
  live has_fills = state.tour.legs.any(
    leg => state.tour.club_for(leg).aircraft.any(it => it.standard_fill is not none)
  )

  <ul class="legend" aria-label="Key">
    <li><Icon name={icons.plane}/>"At the controls"</li>
    <li><i class="people"></i>"Crew"</li>
    <li><i class="for-leg"></i>"Leg fuel"</li>
    <li><i class="reserve"></i>"{state.club.reserve} min reserve"</li>
    if @has_fills { <li><i class="extra"></i>"Extra fuel"</li> }
  </ul>
}
