// A press that closes a dialog or opens a lot uncovers something that the player wasn't aiming at,
// so the rest of a double click or tap is dropped. Stet's own guard isn't enough: a bay is marked
// before any click comes, and a click that's slow or has drifted gets past it.
import browser

// In pixels, how far from the first press the next may land.
const mouse_drift = 16.0
const finger_drift = 48.0

// The end of the last press that counted, for half a second.
var release: browser.PointerEvent? = none
var is_dropping = false

// These listeners hear each press before any control does.
pub fn listen() {
  window.on_pointerdown(press => begin(press), capture: true)
  window.on_pointerup(lift => if not @is_dropping { remember(lift) }, capture: true)
  window.on_click(click => finish(click), capture: true)

  // Back or a key can also take away what was pressed, and the press after that is a new one.
  window.on_keydown(key => if not key.repeat { @release = none }, capture: true)
  window.on_popstate(_ => @release = none)
}

action remember(lift: browser.PointerEvent) {
  restart if running

  @release = lift

  // A survey can hold the page up for a second as it opens, and that uses up just one of these.
  for _ in 0..5 { await sleep(100ms) }
  @release = none
}

fn begin(press: browser.PointerEvent) {
  @is_dropping = @release is some(first) and is_rest_of(first, press)
  if @is_dropping { press.stop_propagation() }
}

fn finish(click: browser.PointerEvent) {
  // A key's click has no count.
  if not @is_dropping or click.detail == 0 { return }
  @is_dropping = false
  click.stop_propagation()
  click.prevent_default()
}

// A dialog or a screen that closes takes what was pressed off the page.
fn is_rest_of(first: browser.PointerEvent, press: browser.PointerEvent) -> Bool {
  drift = if press.pointer_type == "mouse" { mouse_drift } else { finger_drift }
  first.target?.as<Node>()?.is_connected == false
    and (press.client_x - first.client_x).hypot(press.client_y - first.client_y) <= drift
}
