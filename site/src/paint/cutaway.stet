// A slice down through the middle of the mix, showing its layers and where the water is.
import browser
import ../rules/bed { Climate }
import ../rules/grid { Row, row_count }
import ../rules/point { Point }
import ../rules/pot { Medium, Pot, layer_count }
import ./camera { Flat }
import ./pen { Pen, fill_oval, gradient, rgb, scatter }
import ./pottery

// The middles of the rings, from the left wall to the right one.
const across_rings = [-0.92, -0.7, -0.3, 0.3, 0.7, 0.92]

fn clip_to_slice(pen: Pen, pot: Pot) {
  pen.begin_path()
  for step in 0..=24 {
    pen.line_to(pot.radius_at(pot.depth() * F64(step) / 24.0), pot.depth() * F64(step) / 24.0)
  }

  for step in reverse 0..=24 {
    pen.line_to(-pot.radius_at(pot.depth() * F64(step) / 24.0), pot.depth() * F64(step) / 24.0)
  }

  pen.clip()
}

pub fn draw_mix(pen: Pen, pot: Pot) {
  pen.save()
  clip_to_slice(pen, pot)
  height = pot.depth() / F64(layer_count)
  for index, medium in pot.layers {
    top = height * F64(index)
    color = rgb(pottery.mix_color(medium))
    pen.fill_style = (color * 0.8).css()
    pen.fill_rect(-pot.widest(), top, 2.0 * pot.widest(), height + 0.3)
    grain = grain_of(medium)
    for crumb in 0..(pot.widest() * height / 16.0).to_int_clamped(0, 300) {
      at = Flat {
        x: pot.widest() * (2.0 * scatter(crumb, salt: index) - 1.0),
        y: top + height * scatter(crumb, salt: index + 9),
      }

      fill_oval(pen, at, grain.x, grain.y, (color * (0.6 + 0.65 * scatter(crumb, salt: 20))).css())
    }
  }

  pen.restore()
}

table grain_of(medium: Medium) -> Flat {
  :soil => Flat { x: 0.8, y: 0.7 }
  :bark => Flat { x: 3.6, y: 1.3 }
  :grit => Flat { x: 1.9, y: 1.6 }
}

// Damp is blue, and where there's less air than `needs_air` it's purple.
pub fn draw_water(pen: Pen, pot: Pot, climate: [Climate], needs_air: Int, turn: F64) {
  pen.save()
  clip_to_slice(pen, pot)
  for row in 0..row_count {
    radius = pot.radius_of(row)
    top = F64(row) * pot.row_height()
    stops = across_rings.map(across => {
      place = Point { x: across * radius, y: top + pot.row_height() / 2.0 }.turned(-turn)
      ((across + 1.0) / 2.0, water_color(climate[pot.cell_at(place)], needs_air))
    })

    pen.fill_style = gradient(pen, Flat { x: -radius }, Flat { x: radius }, stops)
    pen.fill_rect(-pot.widest(), top, 2.0 * pot.widest(), pot.row_height())
  }

  pen.restore()
}

fn water_color(climate: Climate, needs_air: Int) -> Text {
  if climate.air < needs_air { return rgb(0x6a3fb0).css(alpha: 0.85) }
  rgb(0x1f86d0).css(alpha: (F64(climate.damp - 100) / 1100.0).clamp(0.0, 0.85))
}
