// Answers "who gets to fly?" with a bar for each pilot, which has a block for each flight.
import ../shares
import ../state
import ../tour { Pilot }
import ../trying
import ../words
import ./pilot_card { PilotCard }

pub view Fairness() {
  live even_share = shares.even_share(state.sheet)
  live pilots = state.club.pilots + shares.departed(state.tour)
  live most = @pilots.map(pilot => state.sheet.minutes(pilot.id)).max() else 0
  live open_legs = state.sheet.open_legs()

  <aside aria-label="Minutes at the controls">
    <h2>"Who gets to fly?"</h2>
    <dl>
      <div><dt>"An even share"</dt><dd>"{@even_share} min"</dd></div>
      <div><dt>"Most to least"</dt><dd>"{shares.gap(state.sheet)} min apart"</dd></div>
    </dl>
    <ul>
      for pilot in @pilots {
        <Share pilot={pilot} even_share={@even_share} scale={max(@most, 1)}/>
      }
    </ul>
    <p class="muted">
      "Each block is a leg at the controls. The line marks an even share."
      if state.tour.has_begun() { " Striped blocks have been flown." }
      <span class="tip">" Choose a name for that pilot's own card."</span>
    </p>
    if @open_legs > 0 {
      <p class="warning">"This leaves out {@open_legs.with_noun("open leg", "open legs")}."</p>
    }
  </aside>
}

// `scale` is the minutes that would fill the bar.
view Share(pilot: Pilot, even_share: Int, scale: Int) {
  var shows_card = false
  live flights = shares.stints(state.sheet, pilot.id)
    .filter(stint => stint.minutes > 0)
    .sorted_by(stint => not stint.leg.is_flown())
  live has_left = not state.club.has_pilot(pilot.id)
  live gain = trying.swap.map(swap => swap.gain(state.sheet, pilot.id)) else 0

  <li class="share">
    <button
      class="who link"
      aria-label="{pilot.name}'s tour{if @has_left { " (has left)" } else { "" }}"
      on.click={@shows_card = true}
    >
      {pilot.name}
    </button>
    <div class="bar">
      for flight in @flights {
        <span
          class="flight livery-{state.livery(flight.aircraft.id)}"
          class.flown={flight.leg.is_flown()}
          style.width="{percent(flight.minutes, scale)}%"
          data-tip="{words.route(flight.leg)} in {flight.aircraft.name}, {flight.minutes} min{if flight.leg.is_flown() { " flown" } else { "" }}"
        >
          {flight.leg_number}
        </span>
      }
      if not @has_left { <i style.left="{percent(even_share, scale)}%"></i> }
      if @gain != 0 { <b class="change">{words.signed(@gain)}</b> }
    </div>
    <span class="total">"{state.sheet.minutes(pilot.id)} min"</span>
    if @has_left { <small class="has-left">"Has left"</small> }
    if state.tour.has_begun() {
      <small class="split-total">{words.flown_and_to_come(state.sheet, pilot.id)}</small>
    }
    if @shows_card {
      <PilotCard pilot={pilot} on.close={@shows_card = false}/>
    }
  </li>
}

fn percent(part: Int, whole: Int) -> F64 { 100.0 * F64(part) / F64(whole) }
