// A slice down through the middle of the mix, showing its layers and where the water is.
import browser
import ../rules/bed { Climate }
import ../rules/grid { Row, row_count }
import ../rules/point { Point }
import ../rules/pot { Medium, Pot, layer_count }
import ./camera { Flat, headroom, wall }
import ./pen { Pen, fill_oval, gradient, rgb, scatter }
import ./pottery

// The middles of the rings, from the left wall to the right one.
const across_rings = [-0.92, -0.7, -0.3, 0.3, 0.7, 0.92]

// Goes down the right wall and up the left, `margin` outside the mix.
fn trace_slice(pen: Pen, pot: Pot, top: F64 = 0.0, margin: F64 = 0.0) {
  depths = List.filled_by(25, step => top + (pot.depth() + margin - top) * F64(step) / 24.0)
  pen.begin_path()
  for depth in depths { pen.line_to(pot.radius_at(depth) + margin, depth) }
  for depth in reverse depths { pen.line_to(-pot.radius_at(depth) - margin, depth) }
}

// The mix inside the pot's wall, dimmed so that roots show against it.
pub fn draw_potted(pen: Pen, pot: Pot) {
  draw_mix(pen, pot)
  trace_slice(pen, pot)
  pen.fill_style = "rgb(14 21 18 / 0.35)"
  pen.fill()
  trace_slice(pen, pot, top: -headroom, margin: wall / 2.0)
  pen.stroke_style = pottery.color_of(pot).css()
  pen.line_width = wall
  pen.stroke()
}

pub fn draw_mix(pen: Pen, pot: Pot) {
  pen.save()
  trace_slice(pen, pot)
  pen.clip()
  height = pot.depth() / F64(layer_count)
  for index, medium in pot.layers {
    top = height * F64(index)
    color = rgb(pottery.mix_color(medium))
    pen.fill_style = (color * 0.8).css()
    pen.fill_rect(-pot.widest(), top, 2.0 * pot.widest(), height + 0.3)
    grain = grain_of(medium)
    for crumb in 0..(pot.widest() * height / 16.0).to_int_clamped(0, 300) {
      at = Flat {
        x: pot.widest() * (2.0 * scatter(crumb, salt: index) - 1.0),
        y: top + height * scatter(crumb, salt: index + 9),
      }

      fill_oval(pen, at, grain.x, grain.y, (color * (0.6 + 0.65 * scatter(crumb, salt: 20))).css())
    }
  }

  pen.restore()
}

table grain_of(medium: Medium) -> Flat {
  :soil => Flat { x: 0.8, y: 0.7 }
  :bark => Flat { x: 3.6, y: 1.3 }
  :grit => Flat { x: 1.9, y: 1.6 }
}

// Damp is blue, and where there's less air than `needs_air` it's purple.
pub fn draw_water(pen: Pen, pot: Pot, climate: [Climate], needs_air: Int, turn: F64) {
  pen.save()
  trace_slice(pen, pot)
  pen.clip()
  for row in 0..row_count {
    radius = pot.radius_of(row)
    top = F64(row) * pot.row_height()
    stops = across_rings.map(across => {
      place = Point { x: across * radius, y: top + pot.row_height() / 2.0 }.turned(-turn)
      ((across + 1.0) / 2.0, water_color(climate[pot.cell_at(place)], needs_air))
    })

    pen.fill_style = gradient(pen, Flat { x: -radius }, Flat { x: radius }, stops)
    pen.fill_rect(-pot.widest(), top, 2.0 * pot.widest(), pot.row_height())
  }

  pen.restore()
}

fn water_color(climate: Climate, needs_air: Int) -> Text {
  if climate.air < needs_air { return rgb(0x6a3fb0).css(alpha: 0.85) }
  rgb(0x1f86d0).css(alpha: (F64(climate.damp - 100) / 1100.0).clamp(0.0, 0.85))
}
