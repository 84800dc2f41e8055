// One pilot's whole tour, to print and check for themselves.
import fields
import icons { Icon }
import extra/data_table { column }
import widgets/dialog
import ../fuel
import ../rules
import ../shares { Stint }
import ../state
import ../tour { Pilot, PilotId, max_legs }
import ../words
import ./landing { FlownBadge }

data Row {
  leg: Int,
  route: Text,
  day_and_distance: Text,
  seat: Text,
  company: Text,
  minutes: Int?,
  liters: Int,
  has_fill: Bool,
  spare: Int,
  livery: Int,
  is_flown: Bool,
  planned: Int,
  own_reserve: Text?,
}

Row is fields.Fields

const columns = [
  column("route", "Leg", sortable: false),
  column("seat", "Seat", sortable: false),
  column("company", "With", sortable: false, cell_class: "wrap"),
  column("minutes", "Minutes", sortable: false),
  column("liters", "Fuel (L)", sortable: false),
  column("spare", "Spare (kg)", sortable: false),
]

fn row_for(person: PilotId, stint: Stint) -> Row {
  Stint { leg, aircraft, crew, .. } = stint
  club = state.tour.club_for(leg)
  is_flying = crew.pilot == person
  Row {
    leg: stint.leg_number,
    route: "{stint.leg_number}. {words.route(leg)}",
    day_and_distance: words.day_and_distance(leg),
    seat: "{if is_flying { "Flying" } else { "Riding in" }} {aircraft.name}",
    company: words.company(club, crew, person),
    minutes: if is_flying { stint.minutes } else { none },
    liters: fuel.aboard(aircraft, leg.distance, club.reserve),
    has_fill: aircraft.standard_fill is not none,
    spare: rules.load_to_spare(club, aircraft, leg.distance, crew),
    livery: state.livery(aircraft.id),
    is_flown: leg.is_flown(),
    planned: fuel.minutes(aircraft, leg.distance),
    own_reserve: words.own_reserve(state.club, leg),
  }
}

pub view PilotCard(pilot: Pilot, on.close) {
  live rows = shares.stints(state.sheet, pilot.id).map(stint => row_for(pilot.id, stint))
  live has_left = not state.club.has_pilot(pilot.id)
  live table =
    data_table.table(@rows, row => "{row.leg}", columns, data_table.Query { page_size: max_legs })

  <dialog.Dialog class="pilot-card" aria-label="{pilot.name}'s tour" on.close={on.close()}>
    <div class="stack">
      <header class="row">
        <hgroup>
          <h2>"{pilot.name}'s tour"</h2>
          <p>"{state.sheet.minutes(pilot.id)} min at the controls · {state.tour.title}"</p>
          if state.tour.has_begun() {
            <p>
              {words.flown_and_to_come(state.sheet, pilot.id)}
              if @has_left { " · " <strong>"Has left"</strong> }
            </p>
          }
        </hgroup>
        <button class="end" on.click={Window.print()}>
          <Icon name={icons.printer}/>"Print this card"
        </button>
        <button autofocus on.click={on.close()}>"Close"</button>
      </header>
      <data_table.Table table={@table} label="Seats">
        view cell(row, field) {
          <span
            class="livery-{row.livery}"
            class.at-controls={field == "seat" and row.minutes is not none}
          >
            {@table.cell_text(row, field)}
          </span>
          if field == "route" {
            <small class="muted">{row.day_and_distance}</small>
            if row.is_flown { <FlownBadge/> }
            if row.own_reserve is some(note) { <small class="own-reserve">{note}</small> }
          }
          if field == "minutes" and row.is_flown and row.minutes is not none {
            <small class="muted">"{row.planned} planned"</small>
          }
          if field == "liters" and row.has_fill { <small class="muted">"standard fill"</small> }
        }
      </data_table.Table>
      for at, leg in state.tour.legs {
        if state.sheet.status_at(at) is :open and not @has_left {
          <p>
            <span class="warning">"Leg {at + 1}, {words.route(leg)}, is still open."</span>
            <small class="muted">{words.day_and_distance(leg)}</small>
          </p>
        }
      }
      <p>
        <strong>"This is a draft for your own checks."</strong>
        " The fuel is for still air, with a reserve of {state.club.reserve} min"
        if @rows.any(row => row.own_reserve is not none) {
          ", except where a flown leg gives its own"
        }
        "."
        if @rows.any(row => row.has_fill) { " A standard fill may leave more." }
        " {words.warnings}"
      </p>
    </div>
  </dialog.Dialog>
}
