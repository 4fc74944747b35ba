// A click that closes a dialog, or that's on a button of the class "moves-controls", can leave any
// control under the pointer. These listeners hear the second half of a double click or tap before
// anything on the page does, and drop it.
import browser
import ../paint/camera { Flat }

// A browser counts a mouse's clicks as the button goes down, but a finger's only once it has
// lifted. So a second tap is known by how soon and how near it comes.
const double_tap_time = 500ms
const double_tap_pixels = 40.0

// Where the last click was, if it was one of those and no separate press has begun since.
var first_click: Flat? = none

var is_mouse = true
var is_dropping = false

pub fn drop_strays() {
  window.on_pointerdown(event => hear_pointer(event), capture: true)
  window.on_mousedown(event => hear_button(event), capture: true)
  window.on_click(event => hear_click(event), capture: true)

  // A slider doesn't wait for any of those before it jumps to a finger.
  window.on_touchstart(event => if @is_dropping { drop(event) }, capture: true, passive: false)
}

action allow_for_second_tap() {
  restart if running

  await sleep(double_tap_time)
}

fn hear_pointer(event: browser.PointerEvent) {
  @is_mouse = event.pointer_type == "mouse"
  @is_dropping = false
  if @is_mouse { return }
  first = @first_click.take() else return
  @is_dropping = not is_in_dialog(event)
    and allow_for_second_tap.running
    and (place_of(event) - first).length() <= double_tap_pixels
  if @is_dropping { drop(event) }
}

fn hear_button(event: MouseEvent) {
  if @is_mouse {
    if event.detail <= 1 { @first_click = none }
    @is_dropping = @first_click is not none and not is_in_dialog(event)
  }

  if @is_dropping { drop(event) }
}

// A key's click has no count.
fn hear_click(event: MouseEvent) {
  if event.detail == 0 { return }
  if @is_dropping { drop(event) }
  @is_dropping = false
  if event.target_element?.closest("dialog, .moves-controls") is not none {
    @first_click = place_of(event)
    if not @is_mouse { allow_for_second_tap() }
  }
}

fn place_of(event: MouseEvent) -> Flat { Flat { x: event.client_x, y: event.client_y } }

fn is_in_dialog(event: Event) -> Bool { event.target_element?.closest("dialog") is not none }

fn drop(event: Event) {
  event.prevent_default()
  event.stop_propagation()
}
