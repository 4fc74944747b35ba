// The canvas, and the loop that paints it.
import browser
import ../paint/camera { Camera, Flat, Frame }
import ../paint/leaves { Pose }
import ../paint/pen { Pen }
import ../paint/potted
import ../paint/room
import ../state/home

live positions = camera.positions(home.sill.residents.map(resident => resident.plant.bed.pot))

live wanted_frame = camera.frame_plant(
  home.plant.bed.pot,
  leaves.reach(home.plant.kind, home.plant.foliage),
  @positions[home.chosen],
)

fn animate(canvas: HTMLCanvasElement) {
  pen = canvas.get_context("2d") else return
  var frame = @wanted_frame
  var last_frame = await Window.next_frame()
  loop {
    now = await Window.next_frame()
    catch_up = 1.0 - (-(now - last_frame) / 160.0).exp()
    last_frame = now
    frame += (@wanted_frame - frame) * catch_up
    view = Camera {
      frame,
      canvas: Flat { x: F64(canvas.client_width), y: F64(canvas.client_height) },
    }

    aim_pen(pen, canvas, view)
    paint(pen, view, now / 1000.0)
  }
}

// Sizes the canvas for the screen, and has the pen draw in the scene's millimeters.
fn aim_pen(pen: Pen, canvas: HTMLCanvasElement, view: Camera) {
  density = window.device_pixel_ratio.clamp(1.0, 2.0)
  (width, height) = (
    (view.canvas.x * density).to_int_clamped(1, 8000),
    (view.canvas.y * density).to_int_clamped(1, 8000),
  )
  if canvas.width != width { canvas.width = width }
  if canvas.height != height { canvas.height = height }
  origin = view.to_canvas(Flat {}) * density
  pen.set_transform(view.zoom() * density, 0, 0, view.zoom() * density, origin.x, origin.y)
  pen.line_cap = :round
  pen.line_join = :round
}

fn paint(pen: Pen, view: Camera, seconds: F64) {
  room.draw(pen, view, home.sill.day, seconds)
  for index, resident in home.sill.residents {
    plant = resident.plant
    crown = camera.crown(plant.bed.pot, @positions[index])
    pen.save()
    pen.translate(crown.x, crown.y)
    potted.draw(pen, potted.outside_of(plant), Pose {
      droop: 1.0 - F64(plant.foliage.turgor) / 100.0,
      seconds,
    })

    pen.restore()
  }
}

pub view Stage() {
  <canvas role="img" aria-label="The windowsill" on.mount={await animate(element)}></canvas>
}
