// The canvas: the loop that paints it, and what the pointer does on it.
import browser
import ../paint/camera { Camera, Flat, Frame }
import ../paint/pen { Pen }
import ../state/bench
import ../state/can
import ../state/hand
import ../state/home
import ./bench_scene
import ./sill_scene

// The view as it was last painted, which is what the pointer is pointing at.
var view: Camera? = none

// Only whichever began a gesture can carry it on.
type Presser = pointer(id: Int) | keyboard
var pressed_by: Presser? = none

// A mouse's press waits for the mousedown that follows at once, since only that can be dropped as
// the second half of a double click.
var mouse_press: (Presser, Flat)? = none

// The keyboard has a pointer of its own, which is this many percent across the canvas and down it.
var key_across = 50
var key_down = 50

fn wanted_frame(canvas: HTMLCanvasElement) -> Frame {
  if bench.is_out { return bench_scene.frame }
  controls = document.element("div.overlay").get_bounding_client_rect()
  sill_scene.frame_above(canvas.get_bounding_client_rect().bottom - controls.top, size_of(canvas))
}

fn size_of(canvas: HTMLCanvasElement) -> Flat {
  Flat { x: max(F64(canvas.client_width), 1.0), y: max(F64(canvas.client_height), 1.0) }
}

fn animate(canvas: HTMLCanvasElement) {
  pen = canvas.get_context("2d") else return
  var frame = wanted_frame(canvas), on_sill = sill_scene.Motion {}, on_bench = bench_scene.Motion {}
  var painted: bench_scene.Still? = none
  var last_frame = await Window.next_frame()
  loop {
    now = await Window.next_frame()

    // For someone who asks for less motion, every movement is over at once.
    is_calm = Window.matches_media("(prefers-reduced-motion: reduce)")
    elapsed = if is_calm { 60.0 } else { (now - last_frame) / 1000.0 }

    // The share of each gap that this frame closes.
    easing = 1.0 - (-elapsed / 0.18).exp()
    last_frame = now

    // The view holds still under a hand that's at work on the roots.
    if not (bench.is_out and @pressed_by is not none) {
      frame += (wanted_frame(canvas) - frame) * easing
    }

    on_sill.follow(easing, if is_calm { 0.0 } else { now / 1000.0 })
    on_bench.follow(easing, elapsed)

    seen = Camera { frame, canvas: size_of(canvas) }
    @view = seen
    still = on_bench.still(seen)
    if still is not none and still == painted { continue }
    painted = still
    aim_pen(pen, canvas, seen)
    if on_bench.cover() < 1.0 { sill_scene.paint(pen, seen, on_sill) }
    if on_bench.cover() > 0.0 {
      bench_scene.paint(pen, seen, on_bench, on_sill.pose(home.chosen))
    }
  }
}

// Sizes the canvas for the screen, and has the pen draw in the scene's millimeters.
fn aim_pen(pen: Pen, canvas: HTMLCanvasElement, seen: Camera) {
  density = window.device_pixel_ratio.clamp(1.0, 2.0)
  width = (seen.canvas.x * density).to_int_clamped(1, 8000)
  height = (seen.canvas.y * density).to_int_clamped(1, 8000)
  if canvas.width != width { canvas.width = width }
  if canvas.height != height { canvas.height = height }
  origin = seen.to_canvas(Flat {}) * density
  pen.set_transform(seen.zoom() * density, 0, 0, seen.zoom() * density, origin.x, origin.y)
  pen.line_cap = :round
  pen.line_join = :round
}

fn press(presser: Presser, pixel: Flat) {
  if @pressed_by is not none { return }
  place = @view?.to_scene(pixel) else return
  @pressed_by = presser
  if bench.is_out { hand.press(place - sill_scene.crown) } else { sill_scene.press(place) }
}

fn move(presser: Presser, pixel: Flat) {
  if @pressed_by is some(owner) and owner != presser { return }
  place = @view?.to_scene(pixel) else return
  if bench.is_out { hand.move_to(place - sill_scene.crown) } else { sill_scene.point_at(place) }
}

fn press_pointer(event: PointerEvent) {
  @mouse_press = none
  if event.button != 0 { return }
  (presser, pixel) = (Presser.pointer(event.id), pixel_of(event))
  if event.touch or event.pen { press(presser, pixel) } else { @mouse_press = (presser, pixel) }
}

fn pixel_of(event: PointerEvent) -> Flat { Flat { x: event.x, y: event.y } }

// The arrows move the keyboard's pointer, and Space is its button.
fn press_key(event: KeyEvent) {
  if event.ctrl or event.alt or event.meta { return }
  match event.key {
    "ArrowLeft" => @key_across = max(@key_across - 1, 0)
    "ArrowRight" => @key_across = min(@key_across + 1, 100)
    "ArrowUp" => @key_down = max(@key_down - 1, 0)
    "ArrowDown" => @key_down = min(@key_down + 1, 100)
    " " => {}
    else => return
  }

  event.prevent_default()
  size = @view?.canvas else return
  pixel = Flat { x: size.x * F64(@key_across), y: size.y * F64(@key_down) } / 100.0
  if event.key != " " {
    move(:keyboard, pixel)
  } else if not event.repeat {
    press(:keyboard, pixel)
  }
}

// A key that's let go once the focus has moved on is never reported here.
fn lose_focus() {
  if @pressed_by == some(:keyboard) { cancel() }
  leave()
}

fn release() {
  hand.release()
  cancel()
}

fn cancel() {
  @pressed_by = none
  can.let_go()
  hand.cancel()
}

fn leave() {
  can.aim(none)
  hand.leave()
}

// A button that's released in another window is never reported.
task cancel_on_leaving {
  loop {
    await Window.wait_for(["blur"])
    cancel()
  }
}

pub fn save_picture() {
  canvas = document.element("canvas#scene")
  name = "{home.plant.name}, day {home.sill.day}.png"
  picture = await canvas.blob("image/png") else return
  Files.download(File([picture], name, type: "image/png"))
}

pub view Stage() {
  <canvas
    id="scene"
    role="img"
    class={if bench.is_out { "tool-{hand.tool.name}" } else { "tool-can" }}
    aria-label={if bench.is_out { bench_scene.description } else { sill_scene.description }}
    on.mount={await animate(element)}
    tabindex="0"
    on.pointerdown={press_pointer(event)}
    on.mousedown={if @mouse_press.take() is some((presser, pixel)) { press(presser, pixel) }}
    on.pointermove={move(:pointer(event.id), pixel_of(event))}
    on.pointerup={if @pressed_by == some(:pointer(event.id)) { release() }}
    on.pointercancel={if @pressed_by == some(:pointer(event.id)) { cancel() }}
    on.pointerleave={leave()}
    on.keydown={press_key(event)}
    on.keyup={if event.key == " " and @pressed_by == some(:keyboard) { release() }}
    on.blur={lose_focus()}
  ></canvas>
  <i class="key-pointer" style.left="{@key_across}%" style.top="{@key_down}%"></i>
  <p class="hint key-hint">"The arrow keys move the ring. Hold Space to press."</p>
}
