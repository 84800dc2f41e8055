import icons { Icon }
import ../changes
import ../screens
import ../state
import ../trying
import ./tour_menu { TourMenu }

pub view Toolbar() {
  <div class="row">
    <button
      class="ghost icon"
      aria-label="Undo"
      data-tip="Undo"
      disabled={not state.can_undo}
      on.click={state.go_back()}
    >
      <Icon name={icons.undo_2}/>
    </button>
    <button
      class="ghost icon"
      aria-label="Redo"
      data-tip="Redo"
      disabled={not state.can_redo}
      on.click={state.go_forward()}
    >
      <Icon name={icons.redo_2}/>
    </button>
    <button class="ghost icon" aria-label="Print" data-tip="Print" on.click={print_sheet()}>
      <Icon name={icons.printer}/>
    </button>
    <TourMenu/>
    <button class="primary" on.click={changes.reshuffle()}>
      <Icon name={icons.shuffle}/>"Reshuffle"
    </button>
  </div>
}

action print_sheet() {
  skip if running

  screens.show(:sheet)
  trying.cancel()
  await next_draw()
  Window.print()
}
