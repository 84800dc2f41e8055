// The first half of a double tap may put another control under the finger, such as the next row's
// Remove. Stet drops the second half for only half a second, and a deal can take longer than that.
import browser

// A press within this many pixels of the last is in the same spot.
const finger_width = 48.0

// A tap doesn't reliably say that it's the second of two, as a mouse's click does. So it only
// counts once she has had this many milliseconds to see what's there.
const time_to_look = 500.0

data Press { click: MouseEvent, control: Element }

var last: Press? = none
var is_mouse = true

// When the page showed what the last press did, or none if it hasn't yet.
var shown_at: F64? = none

pub fn drop_stray_presses() {
  window.on_pointerdown(event => @is_mouse = event.pointer_type == "mouse", capture: true)
  window.on_click(event => hear(event), capture: true)
}

fn hear(click: MouseEvent) {
  is_from_keyboard = click.detail == 0
  if is_from_keyboard { return }

  if is_stray(click) {
    click.prevent_default()
    click.stop_immediate_propagation()
  } else if click.target?.as<Element>() is some(target) {
    @last = Press { click, control: target.closest("button, label") else target }
    note_when_shown()
  }
}

// It goes by when the click happened, which on a busy page is well before it's heard.
fn is_stray(click: MouseEvent) -> Bool {
  Press { click: first, control } = @last else return false
  grace = if @is_mouse { 0.0 } else { time_to_look }
  if @shown_at is some(shown) and click.time_stamp >= shown + grace { return false }

  (click.client_x - first.client_x).hypot(click.client_y - first.client_y) < finger_width
    and not control.contains(document.element_from_point(first.client_x, first.client_y))
}

action note_when_shown() {
  restart if running

  @shown_at = none
  _ = await Window.next_frame()
  @shown_at = window.performance.now()
}
