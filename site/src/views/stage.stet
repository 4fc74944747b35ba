// The canvas: the loop that paints it, and what the pointer does on it.
import browser
import ../paint/camera { Camera, Flat }
import ../paint/pen { Pen }
import ../state/bench
import ../state/can
import ../state/hand
import ../state/home
import ./bench_scene
import ./sill_scene

// The view as it was last painted, which is what the pointer is pointing at.
var view: Camera? = none

// Only the pointer that began a gesture can carry it on.
var pressed_by: Int? = none

live wanted_frame = if bench.is_out { bench_scene.frame } else { sill_scene.frame }

fn animate(canvas: HTMLCanvasElement) {
  pen = canvas.get_context("2d") else return
  var frame = @wanted_frame, on_sill = sill_scene.Motion {}, on_bench = bench_scene.Motion {}
  var painted: bench_scene.Still? = none
  var last_frame = await Window.next_frame()
  loop {
    now = await Window.next_frame()

    // For someone who asks for less motion, every movement is over at once.
    is_calm = Window.matches_media("(prefers-reduced-motion: reduce)")
    elapsed = if is_calm { 60.0 } else { (now - last_frame) / 1000.0 }
    catch_up = 1.0 - (-elapsed / 0.18).exp()
    last_frame = now

    // The view holds still under a hand that's at work on the roots.
    if not (bench.is_out and @pressed_by is not none) {
      frame += (@wanted_frame - frame) * catch_up
    }

    on_sill.follow(catch_up, if is_calm { 0.0 } else { now / 1000.0 })
    on_bench.follow(catch_up, elapsed)

    size = Flat { x: max(F64(canvas.client_width), 1.0), y: max(F64(canvas.client_height), 1.0) }
    seen = Camera { frame, canvas: size }
    @view = seen
    still = on_bench.still(seen)
    if still is not none and still == painted { continue }
    painted = still
    aim_pen(pen, canvas, seen)
    if on_bench.cover() < 1.0 { sill_scene.paint(pen, seen, on_sill) }
    if on_bench.cover() > 0.0 {
      bench_scene.paint(pen, seen, on_bench, on_sill.pose(home.chosen))
    }
  }
}

// Sizes the canvas for the screen, and has the pen draw in the scene's millimeters.
fn aim_pen(pen: Pen, canvas: HTMLCanvasElement, seen: Camera) {
  density = window.device_pixel_ratio.clamp(1.0, 2.0)
  width = (seen.canvas.x * density).to_int_clamped(1, 8000)
  height = (seen.canvas.y * density).to_int_clamped(1, 8000)
  if canvas.width != width { canvas.width = width }
  if canvas.height != height { canvas.height = height }
  origin = seen.to_canvas(Flat {}) * density
  pen.set_transform(seen.zoom() * density, 0, 0, seen.zoom() * density, origin.x, origin.y)
  pen.line_cap = :round
  pen.line_join = :round
}

fn place_of(event: PointerEvent) -> Flat? { @view?.to_scene(Flat { x: event.x, y: event.y }) }

fn press(event: PointerEvent) {
  if event.button != 0 or @pressed_by is not none { return }
  place = place_of(event) else return
  @pressed_by = event.id
  if bench.is_out { hand.press(place - sill_scene.crown) } else { sill_scene.press(place) }
}

fn move(event: PointerEvent) {
  if @pressed_by is some(id) and id != event.id { return }
  place = place_of(event) else return
  if bench.is_out { hand.move_to(place - sill_scene.crown) } else { sill_scene.point_at(place) }
}

fn release() {
  hand.release()
  cancel()
}

fn cancel() {
  @pressed_by = none
  can.let_go()
  hand.cancel()
}

fn leave() {
  can.aim(none)
  hand.leave()
}

// A button that's released in another window is never reported.
task cancel_on_leaving {
  loop {
    await Window.wait_for(["blur"])
    cancel()
  }
}

pub fn save_picture() {
  canvas = document.element("canvas#scene")
  name = "{home.plant.name}, day {home.sill.day}.png"
  picture = await canvas.blob("image/png") else return
  Files.download(File([picture], name, type: "image/png"))
}

pub view Stage() {
  <canvas
    id="scene"
    role="img"
    class={if bench.is_out { "tool-{hand.tool.name}" } else { "tool-can" }}
    aria-label={if bench.is_out { bench_scene.description } else { sill_scene.description }}
    on.mount={await animate(element)}
    on.pointerdown={press(event)}
    on.pointermove={move(event)}
    on.pointerup={if @pressed_by == some(event.id) { release() }}
    on.pointercancel={if @pressed_by == some(event.id) { cancel() }}
    on.pointerleave={leave()}
  ></canvas>
}
