import avatar { Avatar }
import fields
import extra/data_table { actions_column, column }
import ../changes
import ../edits
import ../ids
import ../state
import ../tour { Name, Pilot, PilotId, Weight, max_pilots }
import ../words
import ./forms { FormDialog, ListHeader, RowButtons, Tick }

data Row { id: Int, name: Text, weight: Int, minutes: Int }
Row is fields.Fields

const columns = [
  column("name", "Pilot"),
  column("permitted", "Permitted to fly", has_data: false),
  column("weight", "Weight (kg)"),
  column("minutes", "At the controls (min)"),
  actions_column("Actions", width: 96),
]

pub view Pilots() {
  var editing: PilotId? = none
  live rows = state.club.pilots.map(pilot => Row {
    id: Int(pilot.id),
    name: pilot.name,
    weight: pilot.weight,
    minutes: state.sheet.minutes(pilot.id),
  })

  live table = data_table.table(@rows, row => "{row.id}", columns)

  <section class="setup">
    <ListHeader
      title="Pilots"
      add_label="Add a pilot"
      count={@rows.size}
      limit={max_pilots}
      on.add={@editing = ids.new_pilot_id(state.tour)}
    >
      "Anyone can ride in any aircraft. Tick the ones that each may fly."
    </ListHeader>
    <data_table.Table table={@table} label="Pilots on the tour" empty="Nobody is on the tour yet.">
      view cell(row, field) {
        pilot = state.club.pilot(PilotId(row.id)) else return
        match field {
          "name" => <span class="row">
            <Avatar class="initials" name={pilot.name}/><strong>{pilot.name}</strong>
          </span>
          "permitted" => <Permissions pilot={pilot}/>
          "actions" => <RowButtons
            name={pilot.name}
            on.open={@editing = pilot.id}
            on.remove={remove(pilot)}
          />
          else => "{@table.cell_text(row, field)}"
        }
      }
    </data_table.Table>
  </section>
  if @editing is some(id) {
    <PilotForm key={id} id={id} before={state.club.pilot(id)} on.close={@editing = none}/>
  }
}

view Permissions(pilot: Pilot) {
  <div class="row permissions">
    for aircraft in state.club.aircraft {
      <label>
        <input
          type="checkbox"
          aria-label="{pilot.name} may fly {aircraft.name}"
          checked={pilot.permitted.has(aircraft.id)}
          on.change={put(edits.with_permission(pilot, aircraft.id, checked))}
        />
        {aircraft.name}
      </label>
    }
  </div>
}

view PilotForm(id: PilotId, before: Pilot?, on.close) {
  var name: Name? = before?.name
  var weight: Weight? = before?.weight
  var permitted = before?.permitted else []
  live namesake =
    state.club.pilots.first_where(it => it.id != id and words.is_same_name(it.name, @name))

  fn save() {
    put(Pilot {
      id,
      name: (@name else return).trim(),
      weight: @weight else return,
      permitted: @permitted,
    })

    on.close()
  }

  <FormDialog
    title={if before is none { "New pilot" } else { "Edit pilot" }}
    problem={@namesake.map(it => "There's already a pilot called {it.name}.")}
    on.save={save()}
    on.close={on.close()}
  >
    <label>"Name" <input required autofocus value={edit @name}/></label>
    <label>"Weight with bag (kg)" <input required inputmode="numeric" value={edit @weight}/></label>
    if not state.club.aircraft.is_empty() {
      <fieldset class="full row">
        <legend>"Permitted to fly"</legend>
        for aircraft in state.club.aircraft {
          <Tick id={aircraft.id} label={aircraft.name} ticked={edit @permitted}/>
        }
      </fieldset>
    }
  </FormDialog>
}

fn put(pilot: Pilot) {
  changes.edit_tour("Saved {pilot.name}.", tour => edits.put_pilot(edit tour, pilot))
}

fn remove(pilot: Pilot) {
  changes.edit_tour("Removed {pilot.name}.", tour => edits.remove_pilot(edit tour, pilot.id))
}
