// The watering can and its stream, drawn from the foot of the stem.
import browser
import ../rules/bed { Spout }
import ../rules/pot { Pot }
import ./camera { Flat }
import ./pen { Pen, fill_oval, gradient, scatter }
import ./pottery

// Where the water lands.
pub fn target(pot: Pot, spout: Spout) -> Flat {
  match spout {
    :above(aim) => Flat { x: F64(aim) / 100.0 * pot.radius_at(0.0) * 0.72, y: -3.0 }
    :below => Flat { x: pottery.saucer_radius(pot) - 9.0, y: pot.depth() }
  }
}

// The spout that a place in the scene asks for, or none if it's away from the pot.
pub fn spout_at(pot: Pot, place: Flat) -> Spout? {
  if place.x.abs() > pot.widest() + 32.0 or not (-150.0 < place.y < pot.depth() + 34.0) {
    return none
  }

  if place.y > pot.depth() * 0.62 { return :below }
  :above((place.x / (pot.radius_at(0.0) * 0.72) * 100.0).to_int_clamped(-100, 100))
}

// `presence` fades the can in, and `tipping` runs from 0 when it's level to 1 when it pours.
pub data Can { target: Flat = Flat {}, presence: F64 = 0.0, tipping: F64 = 0.0 }
pub Can is vector

pub fn draw(pen: Pen, can: Can, seconds: F64) {
  if can.presence < 0.02 { return }
  nozzle = can.target + Flat { x: 20.0, y: -66.0 }
  if can.tipping > 0.5 { draw_stream(pen, nozzle, can.target, seconds) }
  pen.save()
  pen.global_alpha = can.presence
  pen.translate(nozzle.x, nozzle.y)
  pen.rotate(0.15 - 0.75 * can.tipping)
  pen.stroke_style = "#a9792f"
  pen.line_width = 3.2
  pen.stroke(Path2D("M0 0C16-6 22 34 48 36M60 2C62-26 112-22 92 30"))
  pen.fill_style = gradient(pen, Flat { x: 44.0 }, Flat { x: 96.0 }, [
    (0.0, "#d9ab55"), (0.3, "#f3d791"), (1.0, "#a9792f"),
  ])
  pen.fill(Path2D("M51 2H88L95 42Q70 48 44 42Z"), :nonzero)
  fill_oval(pen, Flat { x: 69.5, y: 2.0 }, 18.5, 3.0, "#7d5720")
  pen.restore()
}

fn draw_stream(pen: Pen, from: Flat, to: Flat, seconds: F64) {
  pen.stroke_style = "rgb(120 195 235 / 0.85)"
  pen.line_width = 2.2
  pen.begin_path()
  pen.move_to(from.x, from.y)
  pen.quadratic_curve_to(to.x + 3.0, from.y + 8.0, to.x, to.y)
  pen.stroke()
  for drop in 0..12 {
    flight = (seconds * 2.4 + scatter(drop)).floor_mod(1.0)
    leap = Flat {
      x: (scatter(drop, salt: 1) - 0.5) * 30.0 * flight,
      y: -38.0 * flight * (1.0 - flight),
    }

    fill_oval(pen, to + leap, 1.0, 1.2, "rgb(170 220 245 / {(1.0 - flight).round_to(2)})")
  }
}

test "the can pours where the pointer is" {
  pot = Pot { shape: :classic, girth: :small, finish: :clay, layers: [:soil; 4] }
  expect spout_at(pot, Flat { x: -18.0, y: -40.0 }) == some(:above(-50))
  expect target(pot, :above(-50)).x == -18.0
  expect spout_at(pot, Flat { x: 70.0 }) == some(:above(100))
  expect spout_at(pot, Flat { y: 80.0 }) == some(:below) and spout_at(pot, Flat { x: 90.0 }) is none
}
