// What can be done with the tour as a whole.
import browser
import icons { Icon }
import json
import uploads
import widgets/dialog
import widgets/menus { Menu, MenuItem }
import ../changes
import ../sheet { Sheet }
import ../state
import ../tour { Name }
import ./forms { FormDialog }

type Asking = rename | start | open

const replacement_warning =
  "This replaces the tour that's here. To keep that, save it to a file first."

pub view TourMenu() {
  var asking: Asking? = none

  <Menu class="ghost">
    view label() { "Tour" <Icon name={icons.chevron_down}/> }
    <MenuItem on.click={@asking = :rename}>"Rename the tour…"</MenuItem>
    <MenuItem on.click={@asking = :start}>"Start a new tour…"</MenuItem>
    <MenuItem on.click={download()}>"Save to a file"</MenuItem>
    <MenuItem on.click={@asking = :open}>"Open a file…"</MenuItem>
    <MenuItem on.click={offer_sample()}>"Load the sample…"</MenuItem>
  </Menu>
  if @asking == :rename { <RenameForm on.close={@asking = none}/> }
  if @asking == :start { <NewTourForm on.close={@asking = none}/> }
  if @asking == :open { <OpenDialog on.close={@asking = none}/> }
  <dialog.ConfirmDialog/>
}

fn download() {
  Files.download(File([json.encode(state.sheet)], "crew-sheet.json"))
}

action offer_sample() {
  skip if running

  if await dialog.confirm("Load the sample?", detail: replacement_warning, accept: "Load it") {
    changes.load(state.sample_sheet())
  }
}

view RenameForm(on.close) {
  var title: Name? = state.tour.title

  fn save() {
    chosen: Name = (@title else return).trim()
    changes.edit_tour_quietly(tour => tour.title = chosen)
    on.close()
  }

  <FormDialog title="Rename the tour" on.save={save()} on.close={on.close()}>
    <label class="full">"Title" <input required autofocus value={edit @title}/></label>
  </FormDialog>
}

view NewTourForm(on.close) {
  var title: Name? = none
  var keeps_club = true

  fn save() {
    changes.start_tour((@title else return).trim(), @keeps_club)
    on.close()
  }

  <FormDialog title="New tour" on.save={save()} on.close={on.close()}>
    <label class="full">"Title" <input required autofocus value={edit @title}/></label>
    <label class="full">
      <input type="checkbox" checked={edit @keeps_club}/>"Keep the aircraft and pilots"
    </label>
    <p class="full muted">{replacement_warning}</p>
  </FormDialog>
}

view OpenDialog(on.close) {
  var is_refused = false

  action open(files: List<File>) {
    restart if running

    text = await Files.read_text(files.first() else return)
    opened = json.try_decode<Sheet>(text else "") else {
      @is_refused = true
      return
    }

    changes.load(opened)
    await on.close()
  }

  <dialog.Dialog aria-label="Open a file" on.close={on.close()}>
    <div class="stack">
      <h2>"Open a saved tour"</h2>
      <p class="muted">{replacement_warning}</p>
      <uploads.DropZone class="empty" on.files={open(value)}>
        <uploads.FileButton accept=".json" multiple={false} on.files={open(value)}>
          "Choose a file"
        </uploads.FileButton>
        "or drop it here"
      </uploads.DropZone>
      if @is_refused {
        <p class="danger" role="alert">"That isn't a crew sheet, or its crews break the rules."</p>
      }
      <button on.click={on.close()}>"Cancel"</button>
    </div>
  </dialog.Dialog>
}
