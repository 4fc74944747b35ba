// The canvas: the loop that paints it, and what the pointer does on it.
import browser
import ../paint/camera { Camera, Flat }
import ../paint/pen { Pen }
import ./sill_scene

// The view as it was last painted, which is what the pointer is pointing at.
var view: Camera? = none

// Only the pointer that began a gesture can carry it on.
var pressed_by: Int? = none

fn animate(canvas: HTMLCanvasElement) {
  pen = canvas.get_context("2d") else return
  var frame = sill_scene.frame
  var motion = sill_scene.Motion {}
  var last_frame = await Window.next_frame()
  loop {
    now = await Window.next_frame()
    is_calm = Window.matches_media("(prefers-reduced-motion: reduce)")
    catch_up = if is_calm { 1.0 } else { 1.0 - (-(now - last_frame) / 150.0).exp() }
    last_frame = now
    frame += (sill_scene.frame - frame) * catch_up
    motion.follow(catch_up, if is_calm { 0.0 } else { now / 1000.0 })

    size = Flat { x: max(F64(canvas.client_width), 1.0), y: max(F64(canvas.client_height), 1.0) }
    seen = Camera { frame, canvas: size }
    @view = seen
    aim_pen(pen, canvas, seen)
    sill_scene.paint(pen, seen, motion)
  }
}

// Sizes the canvas for the screen, and has the pen draw in the scene's millimeters.
fn aim_pen(pen: Pen, canvas: HTMLCanvasElement, seen: Camera) {
  density = window.device_pixel_ratio.clamp(1.0, 2.0)
  width = (seen.canvas.x * density).to_int_clamped(1, 8000)
  height = (seen.canvas.y * density).to_int_clamped(1, 8000)
  if canvas.width != width { canvas.width = width }
  if canvas.height != height { canvas.height = height }
  origin = seen.to_canvas(Flat {}) * density
  pen.set_transform(seen.zoom() * density, 0, 0, seen.zoom() * density, origin.x, origin.y)
  pen.line_cap = :round
  pen.line_join = :round
}

fn place_of(event: PointerEvent) -> Flat? { @view?.to_scene(Flat { x: event.x, y: event.y }) }

fn press(event: PointerEvent) {
  if event.button != 0 or @pressed_by is not none { return }
  place = place_of(event) else return
  @pressed_by = event.id
  sill_scene.press(place)
}

fn move(event: PointerEvent) {
  if @pressed_by is some(id) and id != event.id { return }
  sill_scene.point_at(place_of(event))
}

fn release(event: PointerEvent) {
  if @pressed_by != some(event.id) { return }
  @pressed_by = none
  sill_scene.release()
}

// A button that's released in another window is never reported.
task release_on_leaving {
  loop {
    await Window.wait_for(["blur"])
    @pressed_by = none
    sill_scene.release()
  }
}

pub view Stage() {
  <canvas
    role="img"
    aria-label={sill_scene.description}
    on.mount={await animate(element)}
    on.pointerdown={press(event)}
    on.pointermove={move(event)}
    on.pointerup={release(event)}
    on.pointercancel={release(event)}
    on.pointerleave={sill_scene.point_at(none)}
  ></canvas>
}
