import extra/sortable { Sortable }
import ../changes
import ../edits
import ../ids
import ../state
import ../tour { Leg, LegId, max_legs }
import ../words
import ./forms { ListHeader, RowButtons }
import ./landing { FlownBadge }
import ./leg_forms { LegForm }

pub view Legs() {
  var editing: LegId? = none
  live legs = state.tour.legs
  live distance = @legs.sum(leg => Int(leg.distance))

  <section class="setup">
    <ListHeader
      title="Legs"
      add_label="Add a leg"
      count={@legs.size}
      limit={max_legs}
      on.add={@editing = ids.new_leg_id(state.tour)}
    >
      if @legs.is_empty() {
        "There are no legs yet. Where does the tour go first?"
      } else {
        "{@distance.with_commas()} nm in all. Drag a leg to change the order."
      }
      if state.tour.has_begun() { " A flown leg can't be removed unless it's unmarked." }
    </ListHeader>
    <Sortable
      items={@legs}
      id={leg => leg.id}
      name={leg => words.route(leg)}
      label="Legs of the tour"
      on.move={changes.edit_tour_quietly(tour => value.apply(edit tour.legs, leg => leg.id))}
    >
      view row(leg) {
        at = state.tour.position_of(leg.id) else return
        status = state.sheet.status_at(at)

        <div class="leg">
          <div class="route">
            <strong>{words.route(leg)}</strong>
            <small>{words.day_and_distance(leg)}</small>
            if break_before(@legs, at) is some(airfield) {
              <span class="warning">"The leg before this ends at {airfield}."</span>
            }
          </div>
          if status is :open { <span class="badge warning">"Open"</span> }
          if status is :flown(_) { <FlownBadge/> }
          <RowButtons
            name={words.route(leg)}
            can_remove={status is not :flown(_)}
            on.open={@editing = leg.id}
            on.remove={remove(leg)}
          />
        </div>
      }
    </Sortable>
  </section>
  if @editing is some(id) {
    <LegForm
      key={id}
      id={id}
      before={@legs.first_where(leg => leg.id == id)}
      on.close={@editing = none}
    />
  }
}

// Where the aircraft are left, if that isn't where the leg at this position starts.
fn break_before(legs: [Leg], at: Size) -> Text? {
  previous = try legs[..at].last()
  if words.is_same_name(previous.to, legs[at].from) { none } else { previous.to }
}

fn remove(leg: Leg) {
  changes.edit_tour("Removed {words.route(leg)}.", tour => edits.remove_leg(edit tour, leg.id))
}
