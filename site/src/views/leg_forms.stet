import ../changes
import ../edits
import ../state
import ../tour { Leg, LegId, Miles, Name }
import ../words
import ./forms { FormDialog }

// A new leg starts where the last one ends.
pub view LegForm(id: LegId, before: Leg?, on.close) {
  var from: Name? = if before is none { state.tour.legs.last()?.to } else { before?.from }
  var to: Name? = before?.to
  var distance: Miles? = before?.distance
  var day: Text = before?.day else ""
  is_flown = before is some(leg) and leg.is_flown()

  fn save() {
    leg = Leg {
      id,
      day: @day.trim(),
      from: (@from else return).trim(),
      to: (@to else return).trim(),
      distance: @distance else return,
    }

    changes.edit_tour("Saved {words.route(leg)}.", tour => edits.put_leg(edit tour, leg))
    on.close()
  }

  <FormDialog
    title={if before is none { "New leg" } else { "Edit leg" }}
    on.save={save()}
    on.close={on.close()}
  >
    <label>"From" <input required value={edit @from}/></label>
    <label>
      "To" <input required autofocus={not state.tour.legs.is_empty()} value={edit @to}/>
    </label>
    <label>
      "Distance (nm)"
      <input required disabled={is_flown} inputmode="numeric" value={edit @distance}/>
    </label>
    <label>"Day (optional)" <input value={edit @day}/></label>
    if is_flown {
      <p class="full muted">"This leg has been flown, so its distance can't be changed."</p>
    }
  </FormDialog>
}

// Its distances start blank, since a guess that was too short would leave too little fuel.
pub view FuelStopForm(leg: Leg, on.close) {
  var stop: Name? = none
  var to_stop: Miles? = none
  var onward: Miles? = none
  live problem: Text? = if @to_stop is some(first)
      and @onward is some(second)
      and edits.is_shortcut(leg, first, second) {
    "These add up to {first + second} nm, but the leg is {leg.distance} nm. A stop can't make it shorter."
  } else {
    none
  }

  fn save() {
    name: Name = (@stop else return).trim()
    (first, second) = (@to_stop else return, @onward else return)
    changes.edit_tour(
      "Added a stop at {name}.",
      tour => edits.add_fuel_stop(edit tour, leg.id, name, first, second),
    )
    on.close()
  }

  <FormDialog title="New fuel stop" problem={@problem} on.save={save()} on.close={on.close()}>
    <p class="full muted">"{words.route(leg)} is {leg.distance} nm without a stop."</p>
    <label class="full">"Stop at" <input required autofocus value={edit @stop}/></label>
    <label>
      "From {leg.from} (nm)" <input required inputmode="numeric" value={edit @to_stop}/>
    </label>
    <label>"On to {leg.to} (nm)" <input required inputmode="numeric" value={edit @onward}/></label>
  </FormDialog>
}
