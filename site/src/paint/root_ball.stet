// The roots, drawn from the foot of the stem as they'd look if they were turned in the hand.
import browser
import math { pi, tau }
import ../rules/point { Point }
import ../rules/pot { Pot }
import ../rules/roots { Id, Roots }
import ./camera { Flat, project, tilt }
import ./pen { Color, Pen, rgb }
import ./pottery

pub const backdrop = 0x17211c
const band_count = 7

const earlier_colors = [
  0xf0a04b, 0x6fd0b4, 0xe98bb4, 0x93a9f5, 0xa2d95a, 0xc071f2, 0xf7e84a, 0x38c3f0,
]

// The newest roots are white, and those from each earlier pot have a color of their own. Once the
// list has run out, each color is a new blend of two neighbors in it.
pub fn color_of(pots_ago: Int) -> Color {
  if pots_ago <= 0 { return rgb(0xf7f0d8) }
  (index, count) = (pots_ago - 1, earlier_colors.size)
  blend = (F64(index / count) * 0.618).floor_mod(1.0)
  rgb(earlier_colors[index % count]).toward(rgb(earlier_colors[(index + 1) % count]), blend)
}

pub type Tint = grown(pots_ago: Int) | rotten | doomed

// A length of root that's ready to draw. It curves from the middle of its parent, round the joint,
// to its own middle or its tip. `girth` runs from 0 for a hair to 5.
pub data Strand {
  id: Id,
  from: Point,
  joint: Point,
  to: Point,
  girth: Int,
  born: Int,
  pots_ago: Int,
  rotted_on: Int?,
}

// How it looked on the morning of `day`, or none if it hadn't yet grown.
fn Strand.tint_on(self, day: Int) -> Tint? {
  if @born >= day { return none }
  if @rotted_on is some(rotted) and rotted < day { :rotten } else { :grown(@pots_ago) }
}

fn middle_of(ball: Roots, id: Id) -> Point {
  length = ball.lengths.get(id) else return Point { y: -5.0 }
  (ball.start_of(length) + length.end) / 2.0
}

// A root is thicker the more it carries.
pub fn strands_of(ball: Roots, pot_number: Int) -> List<Strand> {
  var loads = Map<Id, Int>(), strands = List<Strand>()
  for id in reverse ball.ids() {
    length = ball.lengths.get(id) else continue
    load = (loads.get(id) else 0) + 1
    loads.get_or_insert(length.parent, 0) += load
    strands.push(Strand {
      id,
      from: middle_of(ball, length.parent),
      joint: ball.start_of(length),
      to: if load == 1 { length.end } else { middle_of(ball, id) },
      girth: [8, 40, 130, 350, 800].count(threshold => load >= threshold),
      born: length.born,
      pots_ago: pot_number - length.pot_number,
      rotted_on: length.rotted_on,
    })
  }

  strands
}

// `radius` is that of the whole ball. Only what had grown by `day` is drawn.
pub data Showing { turn: F64, radius: F64, day: Int, doomed: Set<Id> = Set() }

// Strands that look alike are stroked together, in bands from the back of the ball to its front.
data Batch { band: Int, girth: Int, tint: Tint }

pub fn draw(pen: Pen, strands: [Strand], showing: Showing) {
  var paths = Map<Batch, Path2D>()
  for strand in strands {
    tint = strand.tint_on(showing.day) else continue
    joint = strand.joint.turned(showing.turn)
    band =
      ((joint.z / showing.radius + 1.0) / 2.0 * F64(band_count)).to_int_clamped(0, band_count - 1)
    batch = Batch {
      band,
      girth: strand.girth,
      tint: if showing.doomed.has(strand.id) { :doomed } else { tint },
    }

    if not paths.has(batch) { paths[batch] = Path2D() }
    path = paths.get(batch) else continue
    (from, to) =
      (project(strand.from.turned(showing.turn)), project(strand.to.turned(showing.turn)))
    path.move_to(from.x, from.y)
    path.quadratic_curve_to(project(joint).x, project(joint).y, to.x, to.y)
  }

  for band in 0..band_count {
    stroke_band(pen, paths, band, (showing.radius / 70.0).sqrt())
  }
}

// A dark edge sets each band off from those behind it, which are dimmer too.
fn stroke_band(pen: Pen, paths: Map<Batch, Path2D>, band: Int, scale: F64) {
  pen.line_cap = :butt
  pen.stroke_style = rgb(backdrop).css(alpha: 0.6)
  for batch, path in paths {
    if batch.band != band or band < 3 { continue }
    pen.line_width = width_of(batch) * scale + 0.55
    pen.stroke(path)
  }

  pen.line_cap = :round
  distance = 1.0 - F64(band) / F64(band_count - 1)
  for batch, path in paths {
    if batch.band != band { continue }
    pen.stroke_style =
      tint_color(batch.tint).toward(rgb(backdrop), 0.7 * distance * distance.sqrt()).css()
    pen.line_width = width_of(batch) * scale
    pen.stroke(path)
  }
}

fn width_of(batch: Batch) -> F64 { [0.34, 0.54, 0.76, 1.05, 1.45, 2.0][batch.girth] }

fn tint_color(tint: Tint) -> Color {
  match tint {
    :grown(pots_ago) => color_of(pots_ago)
    :rotten => rgb(0x77707e)
    :doomed => rgb(0xff4b3e)
  }
}

// The dotted outline of a pot that isn't there.
pub fn draw_ghost(pen: Pen, pot: Pot, color: Str) {
  pen.save()
  pen.stroke_style = color
  pen.line_width = 0.5
  pen.set_line_dash([1.6, 2.2])
  pottery.trace_body(pen, pot, 0.0, 1.5)
  mouth = pot.radius_at(0.0) + 1.5
  pen.ellipse(0, 0, mouth, mouth * tilt, 0, pi, pi + tau)
  pen.stroke()
  pen.restore()
}
