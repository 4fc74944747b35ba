// A press can put another control under the pointer, which the second half of a double click or tap
// mustn't then work. What a new button needs goes by what can take its place:
//
// - In the panel's footer, only another of the footer's buttons can. Its handler asks
//   `is_first_click`.
// - If anything can, give it the class `moves_controls`. A dialog's buttons need no class.
// - If nothing can, it needs neither, and both clicks count, as on "Wait a day".
//
// The two guards act differently. A button waits for the click, which the browser has counted, so
// it can refuse a second one for itself. A slider or the canvas acts as soon as the pointer is
// down, so the listeners have to drop that, and can only guess whether a finger's is a second tap.
// In the footer, that guess would also drop separate taps that go quickly from step to step.
import browser
import ../paint/camera { Flat }

pub fn is_first_click(event: PointerEvent) -> Bool { event.click_count <= 1 }

pub const moves_controls: Literal = "moves-controls"

// A browser counts a mouse's clicks as the button goes down, but a finger's only once it has
// lifted. So a second tap is known by how soon and how near it comes.
const double_tap_time = 500ms
const double_tap_pixels = 40.0

// Where the last click was, if it was in a dialog or on a button of that class, and no separate
// press has begun since.
var first_click: Flat? = none

var is_mouse = true
var is_dropping = false

// These listeners hear the second half before anything on the page does.
pub fn drop_strays() {
  window.on_pointerdown(event => hear_pointer(event), capture: true)
  window.on_mousedown(event => hear_button(event), capture: true)
  window.on_click(event => hear_click(event), capture: true)

  // A slider doesn't wait for any of those before it jumps to a finger.
  window.on_touchstart(event => if @is_dropping { drop(event) }, capture: true, passive: false)
}

action allow_for_second_tap() {
  restart if running

  await sleep(double_tap_time)
}

fn hear_pointer(event: browser.PointerEvent) {
  @is_mouse = event.pointer_type == "mouse"
  @is_dropping = false
  if @is_mouse { return }
  first = @first_click.take() else return
  @is_dropping = not is_in_dialog(event)
    and allow_for_second_tap.running
    and (place_of(event) - first).length() <= double_tap_pixels
  if @is_dropping { drop(event) }
}

fn hear_button(event: MouseEvent) {
  if @is_mouse {
    if event.detail <= 1 { @first_click = none }
    @is_dropping = @first_click is not none and not is_in_dialog(event)
  }

  if @is_dropping { drop(event) }
}

// A key's click has no count.
fn hear_click(event: MouseEvent) {
  if event.detail == 0 { return }
  if @is_dropping { drop(event) }
  @is_dropping = false
  if event.target_element?.closest("dialog, .{moves_controls}") is not none {
    @first_click = place_of(event)
    if not @is_mouse { allow_for_second_tap() }
  }
}

fn place_of(event: MouseEvent) -> Flat { Flat { x: event.client_x, y: event.client_y } }

fn is_in_dialog(event: Event) -> Bool { event.target_element?.closest("dialog") is not none }

fn drop(event: Event) {
  event.prevent_default()
  event.stop_propagation()
}
