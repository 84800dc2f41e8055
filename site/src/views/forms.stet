// The parts that the page's lists and forms share.
import icons { Icon }
import widgets/dialog
import widgets/toasts
import ../state

// A screen's heading, with its button to add something. `limit` is how many a tour can have.
pub view ListHeader(title: Str, add_label: Str, count: Int, limit: Int, on.add, children: view()) {
  <header>
    <hgroup><h2>{title}</h2><p>children()</p></hgroup>
    if count >= limit {
      <small class="muted">"A tour can have up to {limit}."</small>
    }
    <button disabled={count >= limit} on.click={on.add()}>
      <Icon name={icons.plus}/>{add_label}
    </button>
  </header>
}

pub view RowButtons(name: Str, can_remove: Bool = true, on.open, on.remove) {
  <div class="row-buttons">
    <button class="ghost icon" aria-label="Edit {name}" data-tip="Edit" on.click={on.open()}>
      <Icon name={icons.pencil}/>
    </button>
    if can_remove {
      <button
        class="ghost icon"
        aria-label="Remove {name}"
        data-tip="Remove"
        on.click={on.remove()}
      >
        <Icon name={icons.trash_2}/>
      </button>
    }
  </div>
}

// The browser checks each field. A `problem` is one that it can't see, and also stops the save.
pub view FormDialog(title: Str, problem: Text? = none, on.save, on.close, children: view()) {
  var opened_on = state.sheet

  // Saving after that would put back figures that the other tab has replaced.
  task close_when_stale {
    run while state.sheet != @opened_on

    toasts.show("The tour was changed in another tab, so the form was closed.", kind: :warning)
    on.close()
  }

  <dialog.AlertDialog aria-label={title} on.close={on.close()}>
    <form on.submit={if problem is none { on.save() }}>
      <h2>{title}</h2>
      <div class="fields">children()</div>
      if problem is some(text) { <p class="danger" role="alert">{text}</p> }
      <footer>
        <button type="button" on.click={on.close()}>"Cancel"</button>
        <button class="primary" disabled={problem is not none}>"Save"</button>
      </footer>
    </form>
  </dialog.AlertDialog>
}

// A checkbox that keeps its id in a list while it's ticked.
pub view Tick<Id: Equal + Copy + Owned>(id: Id, label: Str, edit ticked: List<Id>) {
  <label>
    <input
      type="checkbox"
      checked={@ticked.has(id)}
      on.change={if checked { @ticked.push(id) } else { @ticked.retain(other => other != id) }}
    />
    {label}
  </label>
}
