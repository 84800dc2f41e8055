// The messages at the foot of the window. A swap that's being tried is lowest, so that its buttons
// stay still. Stet's own notices go above that, and the toasts above them.
import browser
import notices
import page
import widgets/toasts
import ../trying

pub view Messages() {
  task make_room_for_swap {
    run while trying.held is not none

    await keep_height(".dock", "--swap-height")
  }

  task make_room_for_notices {
    run while not notices.all.is_empty()

    await keep_height("#notices", "--notices-height")
  }

  <toasts.ToastList/>
}

// Keeps an element's height in a variable for style.css, until the caller is stopped. It's set on
// the root, since Stet draws its notices outside the page's own elements.
fn keep_height(selector: Str, variable: Literal) {
  style = document.document_element.style
  on_exit(() => _ = style.remove_property(variable))
  await page.watch_rect(selector, box => style.set_property(variable, "{box?.height else 0.0}px"))
}
