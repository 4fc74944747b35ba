// Pots and saucers, drawn from the foot of the stem. Nothing here knows how damp the mix is.
import browser
import math { pi }
import ../rules/pot { Medium, Pot }
import ./camera { Flat, headroom, tilt, wall }
import ./pen { Color, Pen, fill_oval, gradient, rgb, scatter }

const outline_steps = 28

pub fn color_of(pot: Pot) -> Color {
  if pot.finish == :clay { return rgb(0xc9714a) }
  rgb(match pot.shape {
    :classic => 0x3f6f9c
    :long_tom => 0x5f8a6a
    :bowl => 0xdcae4e
    :jar => 0x2f7f86
    :hourglass => 0x9a5a78
  })
}

pub table mix_color(medium: Medium) -> Int {
  :soil => 0x4d382a
  :bark => 0x7d4c2e
  :grit => 0x8d8880
}

// Traces the pot's side and the front of its floor. `margin` is added to the inside's radius.
pub fn trace_body(pen: Pen, pot: Pot, top: F64, margin: F64) {
  bottom = pot.depth() + margin
  depths =
    List.filled_by(outline_steps + 1, step => top + (bottom - top) * F64(step) / F64(outline_steps))
  pen.begin_path()
  for depth in depths { pen.line_to(pot.radius_at(depth) + margin, depth) }
  floor = pot.radius_at(bottom) + margin
  pen.ellipse(0, bottom, floor, floor * tilt, 0, 0, pi)
  for depth in reverse depths { pen.line_to(-pot.radius_at(depth) - margin, depth) }
}

// The light comes from the upper left.
fn rounded_shading(pen: Pen, color: Color, radius: F64) -> CanvasGradient {
  (light, dark) = (color.toward(rgb(0xfff1dc), 0.24), color.toward(rgb(0x24140f), 0.42))
  gradient(pen, Flat { x: -radius }, Flat { x: radius }, [
    (0.0, color.css()), (0.24, light.css()), (0.62, color.css()), (1.0, dark.css()),
  ])
}

// The rim and the inside of the wall.
pub fn draw_back(pen: Pen, pot: Pot) {
  mouth = pot.radius_at(0.0)
  color = color_of(pot)
  rim = Flat { y: -headroom }
  fill_oval(
    pen,
    rim,
    mouth + wall + 1.5,
    (mouth + wall + 1.5) * tilt,
    color.toward(rgb(0xfff1dc), 0.3).css(),
  )
  fill_oval(pen, rim, mouth, mouth * tilt - 0.8, color.toward(rgb(0x24140f), 0.45).css())
}

// The top of the mix, which the leaves rise from.
pub fn draw_surface(pen: Pen, pot: Pot) {
  mouth = pot.radius_at(0.0)
  top = rgb(mix_color(pot.layers[0]))
  fill_oval(pen, Flat { y: -2.0 }, mouth, mouth * tilt, top.css())
  for crumb in 0..70 {
    reach = mouth * 0.94 * scatter(crumb).sqrt()
    angle = 2.0 * pi * scatter(crumb, salt: 1)
    at = Flat { x: reach * angle.cos(), y: reach * angle.sin() * tilt - 2.0 }
    fill_oval(pen, at, 1.5, 0.8, (top * (0.6 + 0.9 * scatter(crumb, salt: 2))).css())
  }
}

pub fn draw_front(pen: Pen, pot: Pot) {
  mouth = pot.radius_at(0.0)
  color = color_of(pot)
  trace_body(pen, pot, -headroom, wall)
  pen.ellipse(0, -headroom, mouth + wall, (mouth + wall) * tilt, 0, pi, 0, counterclockwise: true)
  pen.fill_style = rounded_shading(pen, color, pot.widest() + wall)
  pen.fill()
  pen.save()
  pen.clip()
  if pot.finish == :clay { draw_throwing_rings(pen, pot) } else { draw_glaze(pen, pot) }
  pen.restore()

  collar = if pot.finish == :clay { 11.0 * pot.girth.scale } else { 3.0 }
  trace_band(pen, -headroom + 2.0, collar, mouth + wall, mouth + wall - 1.0)
  pen.fill_style = "rgb(40 15 5 / 0.16)"
  pen.fill()
  trace_band(pen, -headroom, collar, mouth + wall + 1.5, mouth + wall + 0.5)
  pen.fill_style = rounded_shading(pen, color.toward(rgb(0xfff1dc), 0.07), mouth + wall + 1.5)
  pen.fill()
  draw_lip(pen, -headroom, mouth + wall / 2.0 + 0.7, color)
}

// The near half of a band round a pot.
fn trace_band(pen: Pen, top: F64, height: F64, upper: F64, lower: F64) {
  pen.begin_path()
  pen.ellipse(0, top, upper, upper * tilt, 0, pi, 0, counterclockwise: true)
  pen.ellipse(0, top + height, lower, lower * tilt, 0, 0, pi)
}

fn draw_lip(pen: Pen, y: F64, radius: F64, color: Color) {
  pen.stroke_style = color.toward(rgb(0xfff1dc), 0.3).css()
  pen.line_width = 2.2
  pen.begin_path()
  pen.ellipse(0, y, radius + 1.4, radius * tilt, 0, 0, pi)
  pen.stroke()
}

fn draw_throwing_rings(pen: Pen, pot: Pot) {
  pen.line_width = 0.7
  for ring in 0..14 {
    depth = pot.depth() * scatter(ring, salt: 7)
    radius = pot.radius_at(depth) + wall
    pen.stroke_style = if ring % 2 == 0 { "rgb(255 235 210 / 0.12)" } else { "rgb(70 25 5 / 0.07)" }
    pen.begin_path()
    pen.ellipse(0, depth, radius, radius * tilt, 0, 0, pi)
    pen.stroke()
  }
}

// The glaze stops short of the foot, and catches the window in a streak.
fn draw_glaze(pen: Pen, pot: Pot) {
  dip = pot.depth() * 0.8
  trace_band(pen, dip, pot.depth(), pot.radius_at(dip) + wall + 1.0, pot.widest() + wall)
  pen.fill_style = rounded_shading(pen, rgb(0xdfd0b4), pot.radius_at(dip) + wall)
  pen.fill()
  pen.stroke_style = "rgb(255 255 255 / 0.34)"
  pen.line_width = 3.2 * pot.girth.scale
  pen.begin_path()
  for step in 1..=9 {
    depth = pot.depth() * F64(step) / 16.0
    pen.line_to(-0.66 * pot.radius_at(depth), depth + pot.radius_at(depth) * tilt * 0.7)
  }

  pen.stroke()
}

pub fn saucer_radius(pot: Pot) -> F64 {
  max(pot.radius_at(pot.depth() - 8.0) + 22.0, pot.widest() * 0.95)
}

// `fullness` runs from 0 to 1.
pub fn draw_saucer_back(pen: Pen, pot: Pot, fullness: F64) {
  (radius, color) = (saucer_radius(pot), color_of(pot))
  fill_oval(
    pen,
    Flat { x: 9.0, y: pot.depth() + 11.0 },
    radius + 5.0,
    radius * tilt + 2.0,
    "rgb(90 55 25 / 0.2)",
  )
  rim = Flat { y: pot.depth() }
  fill_oval(pen, rim, radius, radius * tilt, color.toward(rgb(0xfff1dc), 0.3).css())
  fill_oval(pen, rim, radius - 3.0, radius * tilt - 1.4, color.toward(rgb(0x24140f), 0.35).css())
  if fullness < 0.02 { return }
  reach = radius - 3.0 - 9.0 * (1.0 - fullness)
  fill_oval(pen, rim + Flat { y: 3.0 * (1.0 - fullness) }, reach, reach * tilt - 1.0, "#8fcbe6")
}

pub fn draw_saucer_front(pen: Pen, pot: Pot) {
  radius = saucer_radius(pot)
  trace_band(pen, pot.depth(), 9.0, radius, radius - 7.0)
  pen.fill_style = rounded_shading(pen, color_of(pot), radius)
  pen.fill()
  draw_lip(pen, pot.depth(), radius - 2.4, color_of(pot))
}
