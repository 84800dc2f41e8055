// The controls that mark a leg as flown, correct its minutes and unmark it.
import icons { Icon }
import ../changes
import ../fuel
import ../state
import ../tour { Crew, Leg, Minutes }
import ../words
import ./forms { FormDialog }

pub view FlownBadge() {
  <span class="badge success"><Icon name={icons.circle_check}/>"Flown"</span>
}

pub view Landing(at: Size, leg: Leg, crews: List<Crew>) {
  var is_entering = false
  label = if leg.is_flown() { "Correct the minutes" } else { "Mark as flown" }

  <div class="landing row">
    if leg.is_flown() {
      <button class="ghost small" aria-label="Unmark, leg {at + 1}" on.click={changes.unmark(at)}>
        <Icon name={icons.undo_2}/>"Unmark"
      </button>
    }
    // One button does both jobs, so that the focus can come back to it from the form.
    <button class="small" aria-label="{label}, leg {at + 1}" on.click={@is_entering = true}>
      <Icon name={if leg.is_flown() { icons.pencil } else { icons.plane_landing }}/>{label}
    </button>
  </div>
  if @is_entering {
    <MinutesForm at={at} leg={leg} crews={crews} on.close={@is_entering = false}/>
  }
}

view MinutesForm(at: Size, leg: Leg, crews: List<Crew>, on.close) {
  var entries: List<Minutes?> = first_entries(leg)
  live club = state.tour.club_for(leg)
  live refused = if @entries.find(none) is some(column) { @club.aircraft.get(column) } else { none }

  fn save() {
    minutes = @entries.filter_map(entry => entry)
    if leg.is_flown() { changes.correct(at, minutes) } else { changes.mark(at, minutes) }
    on.close()
  }

  <FormDialog
    title={if leg.is_flown() { "Correct leg {at + 1}" } else { "Mark leg {at + 1} as flown" }}
    problem={@refused.map(it => "Enter a whole number from 1 to 4,000 for {it.name}.")}
    on.save={save()}
    on.close={on.close()}
  >
    <p class="full muted">
      "How long did each aircraft really take from {words.route(leg)}?"
      if not leg.is_flown() { " The crews are those on the sheet, so make any swap first." }
    </p>
    for column, aircraft in @club.aircraft {
      // Another tab may have just added one, which is about to close the form.
      if column >= @entries.size { continue }
      <div>
        <label>
          "{aircraft.name} (min)"
          <input
            required
            autofocus={column == 0}
            inputmode="numeric"
            aria-describedby="plan-{column}"
            value={edit @entries[column]}
          />
        </label>
        <small id="plan-{column}" class="muted">
          "{words.name(@club, crews[column].pilot)} at the controls, {fuel.minutes(aircraft, leg.distance)} min planned"
        </small>
      </div>
    }
  </FormDialog>
}

fn first_entries(leg: Leg) -> List<Minutes?> {
  if leg.record is some(record) { return record.minutes.map(minutes => some(minutes)) }
  state.club.aircraft.map(aircraft => some(fuel.minutes(aircraft, leg.distance)))
}
