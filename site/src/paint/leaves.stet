// The leaves, drawn from the foot of the stem. They're given only the foliage, and not the roots.
import browser
import math { pi }
import ../rules/foliage { Foliage, Leaf, plain_yellow }
import ../rules/species { Species }
import ./camera { Flat }
import ./pen { Color, Pen, fill_oval, gradient, rgb, scatter }

const golden_angle = 2.39996

// A usual leaf's stalk and blade in millimeters, how far old stalks lean in radians, how much
// further they flop in a drought, and how far the blade nods beyond its stalk.
data Build { stalk: F64, blade: F64, lean: F64, flop: F64, nod: F64, green: Int }

table build_of(kind: Species) -> Build {
  :pilea       => Build { stalk: 88.0, blade: 38.0, lean: 1.45, flop: 1.1, nod: 0.6, green: 0x4f9a45 }
  :peace_lily  => Build { stalk: 74.0, blade: 84.0, lean: 0.8, flop: 1.35, nod: 0.75, green: 0x2f7a45 }
  :monstera    => Build { stalk: 118.0, blade: 74.0, lean: 0.95, flop: 0.85, nod: 1.5, green: 0x27794c }
  :snake_plant => Build { stalk: 2.0, blade: 150.0, lean: 0.3, flop: 0.45, nod: 0.0, green: 0x336b48 }
}

// The right half of a blade that joins its stalk at (0, 0) and points up.
table half_blade(kind: Species) -> Str {
  :pilea       => "M0 .32C.3 .32 .52 .08 .52-.2C.52-.5 .28-.72 0-.72Z"
  :peace_lily  => "M0 0C.18-.1 .25-.38 .16-.64C.11-.8 .03-.88 0-1Z"
  :monstera    => "M0 0C.06 .17 .27 .2 .41 .06Q.3-.03 .17-.07Q.13-.11 .19-.11Q.33-.08 .45 .01Q.53-.1 .53-.23Q.34-.25 .16-.24Q.11-.27 .17-.29Q.34-.32 .52-.29Q.51-.42 .46-.51Q.29-.47 .14-.41Q.09-.43 .14-.47Q.27-.54 .42-.57Q.37-.67 .29-.74Q.19-.66 .12-.59Q.08-.6 .1-.64Q.16-.72 .24-.78Q.1-.86 0-.98Z"
  :snake_plant => "M0 .02L.035 .02C.09-.3 .115-.6 .055-.84Q.02-.94 0-1Z"
}

table half_veins(kind: Species) -> Str {
  :pilea       => "M0 0V-.55M0 0Q.2-.15 .3-.44M0 0Q.22 .02 .4-.08M0 0L.16 .2"
  :peace_lily  => "M0 0V-.9M0-.1Q.12-.2 .17-.36M0-.26Q.11-.36 .15-.54M0-.42Q.08-.52 .1-.68"
  :monstera    => "M0 0V-.88M0 0Q.15 .06 .3 .08M0-.1Q.25-.2 .47-.14M0-.28Q.22-.39 .44-.4M0-.45Q.15-.57 .32-.64"
  :snake_plant => "M0-.12l.03-.02 .02 .01M0-.24l.03 .02 .035-.02M0-.35l.04-.02 .035 .015M0-.46l.03 .02 .05-.02M0-.57l.04-.02 .04 .015M0-.68l.03 .02 .04-.02M0-.79l.045-.015"
}

// A monstera's first leaves have no splits.
const whole_monstera = "M0 0C.08 .2 .48 .16 .46-.26C.44-.6 .16-.78 0-.98Z"

// `droop` runs from 0 to 1.
pub data Pose { droop: F64, seconds: F64 }

// `maturity` runs from 0 for the newest leaf to 1, and `nearness` from -1 at the back to 1.
data Placing { leaf: Leaf, maturity: F64, side: F64, nearness: F64 }

fn warning_share(leaf: Leaf) -> F64 { F64(leaf.warning) / F64(plain_yellow) }

// How near a leaf looks, which also sets how much it's shaded. A warning of rot brings it forward
// into the light, wherever it grows, and it sinks back as that fades.
fn Placing.prominence(self) -> F64 { @nearness + 2.0 * warning_share(@leaf) }

// A clue mustn't be covered, so a full warning is in front of brown tips, and those are in front of
// the other leaves.
fn Placing.layer(self) -> Int {
  if @leaf.warns_of_rot() { 2 } else if @leaf.is_scorched() { 1 } else { 0 }
}

fn is_behind(a: Placing, b: Placing) -> Bool {
  if a.layer() == b.layer() { a.prominence() < b.prominence() } else { a.layer() < b.layer() }
}

// About how far the leaves reach from the foot of the stem.
pub fn reach(kind: Species, foliage: Foliage) -> F64 {
  build = build_of(kind)
  largest = foliage.leaves.map(leaf => leaf.size).max() else 0
  (build.stalk + build.blade * 0.9) * F64(largest) / 100.0
}

pub fn draw(pen: Pen, kind: Species, foliage: Foliage, pose: Pose) {
  var placings = List<Placing>(), newer = 0
  for leaf in reverse foliage.leaves {
    angle = F64(leaf.number) * golden_angle + 0.4
    maturity = min(0.2 + F64(newer) / 100.0 / F64(max(foliage.leaves.size, 5)), 1.0)
    placings.push(Placing { leaf, maturity, side: angle.cos(), nearness: angle.sin() })
    newer += leaf.unfurled
  }

  placings.sort_with(is_behind)
  for placing in placings { draw_leaf(pen, kind, placing, pose) }
}

fn draw_leaf(pen: Pen, kind: Species, placing: Placing, pose: Pose) {
  Placing { leaf, maturity, side, nearness } = placing
  build = build_of(kind)
  size = F64(leaf.size) / 100.0 * (0.12 + 0.88 * F64(leaf.unfurled) / 100.0)
  outward = if side < 0.0 { -1.0 } else { 1.0 }
  sway = 0.014 * (pose.seconds * 0.9 + F64(leaf.number) * 1.7).sin()
  limpness = max(pose.droop, F64(leaf.shown_yellow()) / 220.0) * (0.6 + 0.4 * maturity)
  lean = side * build.lean * (0.25 + 0.75 * maturity) + outward * limpness * build.flop + sway
  stalk = build.stalk * size * (0.8 + 0.35 * scatter(leaf.number))
    * (1.0 - 0.5 * max(nearness, 0.0) * maturity)
  base = Flat {
    x: side * (if kind == :snake_plant { 16.0 * maturity } else { 3.0 }),
    y: nearness - 4.5,
  }

  joint = base + Flat { x: lean.sin(), y: -lean.cos() } * stalk
  color = color_of(leaf, build).toward(rgb(0x10301f), 0.16 - 0.2 * placing.prominence())

  pen.stroke_style = color.toward(rgb(0xc5d88a), 0.4).css()
  pen.line_width = 1.0 + size * build.blade / 55.0
  pen.begin_path()
  pen.move_to(base.x, base.y)
  pen.quadratic_curve_to(
    base.x + (joint.x - base.x) * 0.22,
    -stalk * (0.62 + 0.2 * limpness),
    joint.x,
    joint.y,
  )
  pen.stroke()

  nod = build.nod * (side * maturity + outward * limpness * 1.6)
  pen.save()
  pen.translate(joint.x, joint.y)
  pen.rotate((lean + nod + sway).clamp(-pi * 0.94, pi * 0.94))
  pen.scale(build.blade * size * (1.0 - 0.16 * side.abs() - 0.3 * limpness), build.blade * size)
  draw_blade(pen, kind, leaf, color)
  pen.restore()
}

fn color_of(leaf: Leaf, build: Build) -> Color {
  youth = if leaf.is_stunted {
    0.7
  } else {
    0.6 * (1.0 - F64(leaf.unfurled) / 100.0) + 0.2 * scatter(leaf.number, salt: 1)
  }

  yellow = F64(leaf.shown_yellow()) / F64(plain_yellow)
  rgb(build.green).toward(rgb(0xb4d77a), youth).toward(rgb(0xe9c84a), yellow)
}

// The two halves are lit differently, as if the blade were folded along its rib.
fn draw_blade(pen: Pen, kind: Species, leaf: Leaf, color: Color) {
  outline =
    Path2D(if kind == :monstera and leaf.size < 78 { whole_monstera } else { half_blade(kind) })
  veins = Path2D(half_veins(kind))
  for shade in [0.92, 1.08] {
    pen.fill_style = blade_paint(pen, kind, leaf, color * shade)
    pen.fill(outline, :nonzero)
    if kind == :snake_plant { draw_margin(pen) }
    pen.stroke_style = color.toward(rgb(0xf0ffd0), 0.5).css(alpha: 0.45)
    pen.line_width = if kind == :snake_plant { 0.02 } else { 0.011 }
    pen.stroke(veins)
    pen.scale(-1, 1)
  }

  if kind == :pilea {
    fill_oval(pen, Flat {}, 0.045, 0.045, "rgb(232 244 190 / 0.85)")
  }
}

fn draw_margin(pen: Pen) {
  pen.stroke_style = "#d9d470"
  pen.line_width = 0.014
  pen.stroke(Path2D("M.035 .02C.09-.3 .115-.6 .055-.84Q.02-.94 0-1"))
}

// A leaf with no warning has 0.75 × √0.15 of its length brown when it first gives the clue. A
// warning would shrink that tip, so this keeps it as plain as any other. The rule, and so the claim
// below, asks only for a quarter.
const least_brown = 0.29

// How much of the blade's length is brown. Scorch creeps in from the tip, but not so far as to
// cover a warning.
fn brown_share(leaf: Leaf) -> F64 {
  spec gives_clue = Foliage { leaves: [leaf] }.clues().has(:scorched)
  claim if gives_clue { result >= 0.25 } else { result == 0.0 }

  if not leaf.is_scorched() { return 0.0 }
  max((0.75 - 0.45 * warning_share(leaf)) * (F64(leaf.scorch) / 100.0).sqrt(), least_brown)
}

fn blade_paint(pen: Pen, kind: Species, leaf: Leaf, color: Color) -> CanvasGradient {
  (from, to) = if kind == :pilea { (0.32, -0.72) } else { (0.1, -1.0) }
  edge = 1.0 - brown_share(leaf)
  var stops: List<(F64, Text)> = [(0.0, (color * 0.9).css()), (edge - 0.08, (color * 1.1).css())]
  if edge < 1.0 {
    stops.extend([(edge - 0.02, "#c4a849"), (min(edge + 0.03, 1.0), "#8a5a30")])
  }

  gradient(pen, Flat { y: from }, Flat { y: to }, stops)
}
