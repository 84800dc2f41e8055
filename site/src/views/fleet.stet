import fields
import icons { Icon }
import extra/data_table { actions_column, column }
import ../changes
import ../edits
import ../ids
import ../state
import ../tour { Aircraft, AircraftId, Allowance, Knots, Liters, Name, Seats, max_aircraft }
import ../words
import ./forms { FormDialog, ListHeader, RowButtons, Tick }

data Row { livery: Int, aircraft: Aircraft }
Row is fields.Fields

const columns = [
  column("aircraft.name", "Name"),
  column("aircraft.seats", "Seats"),
  column("aircraft.speed", "Speed (kt)"),
  column("aircraft.hourly_burn", "Burn (L/h)"),
  column("aircraft.tank", "Tanks (L)"),
  column("aircraft.allowance", "Allowance (kg)"),
  column("aircraft.standard_fill", "Standard fill (L)"),
  actions_column("Actions", width: 96),
]

pub view Fleet() {
  var editing: AircraftId? = none
  live rows = List.filled_by(state.club.aircraft.size, at => Row {
    livery: at,
    aircraft: state.club.aircraft[at],
  })

  live table = data_table.table(@rows, row => "{Int(row.aircraft.id)}", columns)

  <section class="setup">
    <ListHeader
      title="Aircraft"
      add_label="Add an aircraft"
      count={@rows.size}
      limit={max_aircraft}
      on.add={@editing = ids.new_aircraft_id(state.tour)}
    >
      "Every aircraft flies every leg. Its allowance has to cover people, bags and fuel."
    </ListHeader>
    <data_table.Table
      table={@table}
      label="Aircraft on the tour"
      empty="There are no aircraft yet."
    >
      view cell(row, field) {
        aircraft = row.aircraft
        match field {
          "aircraft.name" => <strong class="row call-sign livery-{row.livery}">
            <Icon name={icons.plane}/>{aircraft.name}
          </strong>
          "actions" => <RowButtons
            name={aircraft.name}
            on.open={@editing = aircraft.id}
            on.remove={remove(aircraft)}
          />
          else => "{@table.cell_text(row, field)}"
        }
      }
    </data_table.Table>
  </section>
  if @editing is some(id) {
    before = state.club.aircraft.first_where(aircraft => aircraft.id == id)
    <AircraftForm key={id} id={id} before={before} on.close={@editing = none}/>
  }
}

view AircraftForm(id: AircraftId, before: Aircraft?, on.close) {
  var name: Name? = before?.name
  var seats: Seats? = before?.seats
  var speed: Knots? = before?.speed
  var hourly_burn: Liters? = before?.hourly_burn
  var tank: Liters? = before?.tank
  var allowance: Allowance? = before?.allowance

  // It's kept as text, so that a mistyped fill isn't taken for a blank one.
  var typed_fill = before?.standard_fill.map(liters => "{liters}") else ""
  var flyers = state.club.pilots.filter(pilot => pilot.permitted.has(id)).map(pilot => pilot.id)
  live namesake =
    state.club.aircraft.first_where(it => it.id != id and words.is_same_name(it.name, @name))
  live standard_fill = read_fill(@typed_fill, @tank)
  live problem: Text? = if @namesake is some(other) {
    "There's already an aircraft called {other.name}."
  } else if @standard_fill is none and not @typed_fill.is_blank() {
    words.fill_wanted(@tank)
  } else {
    none
  }

  fn save() {
    aircraft = Aircraft {
      id,
      name: (@name else return).trim(),
      seats: @seats else return,
      speed: @speed else return,
      hourly_burn: @hourly_burn else return,
      tank: @tank else return,
      allowance: @allowance else return,
      standard_fill: @standard_fill,
    }

    changes.edit_tour(
      "Saved {aircraft.name}.",
      tour => edits.put_aircraft(edit tour, aircraft, @flyers),
    )
    on.close()
  }

  <FormDialog
    title={if before is none { "New aircraft" } else { "Edit aircraft" }}
    problem={@problem}
    on.save={save()}
    on.close={on.close()}
  >
    <label>"Name or call sign" <input required autofocus value={edit @name}/></label>
    <label>
      "Seats, with the pilot's" <input required inputmode="numeric" value={edit @seats}/>
    </label>
    <label>"Cruise speed (kt)" <input required inputmode="numeric" value={edit @speed}/></label>
    <label>"Fuel burn (L/h)" <input required inputmode="numeric" value={edit @hourly_burn}/></label>
    <label>"Usable fuel (L)" <input required inputmode="numeric" value={edit @tank}/></label>
    <label>
      "Carrying allowance (kg)" <input required inputmode="numeric" value={edit @allowance}/>
    </label>
    <label>
      "Standard fill (L)"
      <input inputmode="numeric" placeholder="Optional" value={edit @typed_fill}/>
    </label>
    if not state.club.pilots.is_empty() {
      <fieldset class="full row">
        <legend>"Who may fly it"</legend>
        for pilot in state.club.pilots {
          <Tick id={pilot.id} label={pilot.name} ticked={edit @flyers}/>
        }
      </fieldset>
    }
  </FormDialog>
}

// While the usable fuel is missing, its own field stops the save.
fn read_fill(typed: Str, tank: Liters?) -> Liters? {
  fill = try Liters.of(try typed.trim().to_int())
  if tank is some(usable) and fill > usable { none } else { fill }
}

fn remove(aircraft: Aircraft) {
  changes.edit_tour(
    "Removed {aircraft.name}.",
    tour => edits.remove_aircraft(edit tour, aircraft.id),
  )
}
