// One pilot's whole tour, to print and check for themselves.
import fields
import icons { Icon }
import extra/data_table { column }
import widgets/dialog
import ../fuel
import ../rules
import ../shares { Stint }
import ../state
import ../tour { Club, Pilot, PilotId, max_legs }
import ../words

data Row {
  leg: Int,
  route: Text,
  day_and_distance: Text,
  seat: Text,
  company: Text,
  minutes: Int?,
  liters: Int,
  spare: Int,
  livery: Int,
}

Row is fields.Fields

const columns = [
  column("route", "Leg", sortable: false),
  column("seat", "Seat", sortable: false),
  column("company", "With", sortable: false, cell_class: "wrap"),
  column("minutes", "Minutes", sortable: false),
  column("liters", "Fuel (L)", sortable: false),
  column("spare", "Spare (kg)", sortable: false),
]

fn row_for(club: Club, person: PilotId, stint: Stint) -> Row {
  Stint { leg, aircraft, crew, .. } = stint
  is_flying = crew.pilot == person
  Row {
    leg: stint.leg_number,
    route: "{stint.leg_number}. {words.route(leg)}",
    day_and_distance: words.day_and_distance(leg),
    seat: "{if is_flying { "Flying" } else { "Riding in" }} {aircraft.name}",
    company: words.company(club, crew, person),
    minutes: if is_flying { stint.minutes } else { none },
    liters: fuel.liters(aircraft, leg.distance, club.reserve),
    spare: rules.load_to_spare(club, aircraft, leg.distance, crew),
    livery: stint.column,
  }
}

pub view PilotCard(pilot: Pilot, on.close) {
  live rows =
    shares.stints(state.sheet, pilot.id).map(stint => row_for(state.club, pilot.id, stint))
  live table =
    data_table.table(@rows, row => "{row.leg}", columns, data_table.Query { page_size: max_legs })

  <dialog.Dialog class="pilot-card" aria-label="{pilot.name}'s tour" on.close={on.close()}>
    <div class="stack">
      <header class="row">
        <hgroup>
          <h2>"{pilot.name}'s tour"</h2>
          <p>"{state.sheet.minutes(pilot.id)} min at the controls · {state.tour.title}"</p>
        </hgroup>
        <button class="end" on.click={Window.print()}>
          <Icon name={icons.printer}/>"Print this card"
        </button>
        <button autofocus on.click={on.close()}>"Close"</button>
      </header>
      <data_table.Table table={@table} label="Seats">
        view cell(row, field) {
          <span
            class="livery-{row.livery}"
            class.at-controls={field == "seat" and row.minutes is not none}
          >
            {@table.cell_text(row, field)}
          </span>
          if field == "route" { <small class="muted">{row.day_and_distance}</small> }
        }
      </data_table.Table>
      for at, leg in state.tour.legs {
        if state.sheet.seating_of(leg.id) is none {
          <p>
            <span class="warning">"Leg {at + 1}, {words.route(leg)}, is still open."</span>
            <small class="muted">{words.day_and_distance(leg)}</small>
          </p>
        }
      }
      <p>
        <strong>"This is a draft for your own checks."</strong>
        " The fuel is for still air, with a reserve of {state.club.reserve} min."
      </p>
    </div>
  </dialog.Dialog>
}
