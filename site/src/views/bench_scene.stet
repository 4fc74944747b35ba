// The bench as the canvas shows it.
import browser
import math { tau }
import ../paint/camera { Camera, Flat, Frame }
import ../paint/cutaway
import ../paint/leaves { Pose }
import ../paint/pen { Pen, ease, gradient, rgb }
import ../paint/pottery
import ../paint/root_ball { Showing, Strand }
import ../rules/grooming
import ../rules/pair { Pair }
import ../rules/pot { Pot }
import ../state/bench { Step }
import ../state/dividing
import ../state/hand { Tool }
import ../state/home
import ./halves_scene
import ./sill_scene

const seconds_to_reveal = 2.6

live pot = home.plant.bed.pot
live strands = root_ball.strands_of(bench.ball, home.plant.pot_number())
live is_trying_pot = bench.step == :repot
live cuts = if @is_trying_pot { bench.overhang } else { hand.cuts }
live doomed = if @cuts.is_empty() { Set() } else { bench.ball.beyond(@cuts) }

live offcuts: List<Strand> = if bench.offcuts is some(cut) {
  root_ball.strands_of(cut.ball, home.plant.pot_number()).filter(strand => cut.ids.has(strand.id))
} else {
  []
}

live climate = home.plant.bed.climate()

// The view takes in the pot, and any roots that have been teased beyond it.
live extent = grooming.extent(bench.ball)
live pot_shown = if @is_trying_pot { bench.new_pot } else { @pot }
live radius = max(@pot_shown.widest(), @extent.0 * 0.9)

pub live frame = if bench.step == :divide {
  halves_scene.frame
} else {
  camera.frame_ball(@radius, max(@pot_shown.depth(), @extent.1 * 0.9), sill_scene.crown)
}

pub live description = "The root ball of {home.plant.name}, {if bench.step == :divide { "in two halves" } else { "out of its pot" }}"

// `reveal` runs from 0 when the plant is in its pot to 1 when it's on the bench, and `water` from 0
// to 1 as the cutaway fades in. `fall` does the same for offcuts, and starts over at each cut.
pub data Motion {
  plant: Int = 0,
  reveal: F64 = 0.0,
  water: F64 = 0.0,
  fall: F64 = 1.0,
  interruptions: Int = 0,
}

pub fn Motion.follow(edit self, easing: F64, elapsed: F64) {
  step = elapsed / seconds_to_reveal
  @reveal = (if bench.is_out { @reveal + step } else { min(@reveal, 0.45) - step }).clamp(0.0, 1.0)
  if @plant != home.chosen and not bench.is_out { @reveal = 0.0 }
  @plant = home.chosen
  @fall = (if @interruptions == bench.interruptions { @fall } else { 0.0 }) + elapsed / 0.8
  @interruptions = bench.interruptions

  // The flourish gives way to a hand that wants to work.
  if bench.is_out and bench.step != :look { @reveal = 1.0 }
  @water += ((if bench.lens == :water { 1.0 } else { 0.0 }) - @water) * easing
}

// All that the picture depends on once the plant is on the bench. Thousands of roots are slow to
// paint, so they're painted again only if this has changed.
pub type Still {
  numbers: List<F64>,
  interruptions: Int,
  pot: Pot,
  pots_of_halves: Pair<Pot>,
  step: Step,
  tool: Tool,
  hand: Flat?,
}

pub fn Motion.still(self, seen: Camera) -> Still? {
  if @reveal < 1.0 { return none }
  (corner, size) = (seen.to_canvas(Flat {}), seen.canvas)
  numbers: List<F64> = [
    corner.x,
    corner.y,
    size.x,
    size.y,
    seen.zoom(),
    @water,
    min(@fall, 1.0),
    bench.degrees,
    F64(bench.age_shown),
  ]
  Still {
    numbers: numbers.map(number => number.round_to(3)),
    interruptions: bench.interruptions,
    pot: bench.new_pot,
    pots_of_halves: dividing.pots,
    step: bench.step,
    tool: hand.tool,
    hand: hand.place,
  }
}

// How much of the room the bench hides.
pub fn Motion.cover(self) -> F64 { ease(@reveal, 0.0, 0.22) }

pub fn paint(pen: Pen, seen: Camera, motion: Motion, pose: Pose) {
  paint_backdrop(pen, seen, motion.cover())
  pen.save()
  pen.translate(sill_scene.crown.x, sill_scene.crown.y)
  if bench.step == :divide { halves_scene.paint(pen, pose) } else { paint_ball(pen, motion, pose) }
  pen.restore()
  shade_top(pen, seen, motion.cover())
}

// The room goes dark, the pot slides off, the mix falls away and the ball turns once.
fn paint_ball(pen: Pen, motion: Motion, pose: Pose) {
  flourish = if bench.is_out { tau * ease(motion.reveal, 0.3, 1.0) } else { 0.0 }
  turn = bench.degrees.to_radians() + flourish
  pot_gone = ease(motion.reveal, 0.08, 0.45)
  paint_pot(pen, pot_gone, pottery.draw_back)
  paint_mix(pen, max(motion.water, 1.0 - ease(motion.reveal, 0.3, 0.55)), motion.water, turn)
  pen.global_alpha = ease(motion.reveal, 0.4, 0.7) * (1.0 - motion.water)
  if @is_trying_pot { cutaway.draw_potted(pen, bench.new_pot) } else { paint_earlier_pots(pen) }
  pen.global_alpha = 1.0 - 0.4 * motion.water
  root_ball.draw(pen, @strands, Showing {
    turn,
    radius: @radius,
    day: bench.age_shown,
    doomed: @doomed,
  })

  paint_offcuts(pen, turn, motion.fall)
  paint_pot(pen, pot_gone, pottery.draw_front)
  pen.global_alpha = 1
  leaves.draw(pen, home.plant.kind, home.plant.foliage, pose)
  paint_hand(pen)
}

// The leaves fade into the dark, so that the eye goes to the roots.
fn shade_top(pen: Pen, seen: Camera, alpha: F64) {
  (from, to) =
    (seen.to_scene(Flat {}), seen.to_scene(Flat { ..seen.canvas, y: seen.canvas.y * 0.2 }))
  dark = rgb(0x0e1512)
  pen.fill_style = gradient(pen, Flat { y: from.y }, Flat { y: to.y }, [
    (0.0, dark.css(alpha: 0.8 * alpha)),
    (1.0, dark.css(alpha: 0.0)),
  ])
  pen.fill_rect(from.x, from.y, to.x - from.x, to.y - from.y)
}

fn paint_backdrop(pen: Pen, seen: Camera, alpha: F64) {
  (from, to) = (seen.to_scene(Flat {}), seen.to_scene(seen.canvas))
  middle = seen.frame.center
  lamp = pen.create_radial_gradient(
    middle.x,
    middle.y,
    0,
    middle.x,
    middle.y,
    (to - from).length() / 2.0,
  )
  lamp.add_color_stop(0, rgb(0x24332a).css(alpha: alpha))
  lamp.add_color_stop(1, rgb(0x0e1512).css(alpha: alpha))
  pen.fill_style = lamp
  pen.fill_rect(from.x, from.y, to.x - from.x, to.y - from.y)
}

fn paint_mix(pen: Pen, mix_alpha: F64, water_alpha: F64, turn: F64) {
  pen.global_alpha = mix_alpha
  if mix_alpha > 0.01 { cutaway.draw_mix(pen, @pot) }
  pen.global_alpha = water_alpha
  if water_alpha > 0.01 {
    cutaway.draw_water(pen, @pot, @climate, home.plant.kind.needs_air, turn)
  }
}

// While the past is replayed, each pot appears on the day that the plant moved into it.
fn paint_earlier_pots(pen: Pen) {
  for index, pot_lived_in in home.plant.pots() {
    if home.plant.moved_in(index) > bench.age_shown { break }
    root_ball.draw_ghost(
      pen,
      pot_lived_in,
      root_ball.color_of(home.plant.pot_number() - index).css(alpha: 0.6),
    )
  }
}

fn paint_pot(pen: Pen, gone: F64, draw_part: fn(Pen, Pot)) {
  if gone >= 1.0 { return }
  pen.save()
  pen.global_alpha = 1.0 - ease(gone, 0.6, 1.0)
  pen.translate(0, gone * (@pot.depth() + 60.0))
  draw_part(pen, @pot)
  pen.restore()
}

fn paint_offcuts(pen: Pen, turn: F64, fall: F64) {
  if fall >= 1.0 { return }
  pen.save()
  pen.global_alpha = 1.0 - fall
  pen.translate(0, fall * fall * @pot.depth())
  root_ball.draw(pen, @offcuts, Showing { turn, radius: @radius, day: bench.age_shown })
  pen.restore()
}

// A ring shows what the fingers would catch, and a line where the blade has been.
fn paint_hand(pen: Pen) {
  pen.begin_path()
  if hand.tool == :tease and hand.place is some(at) { pen.arc(at.x, at.y, hand.reach, 0, tau) }
  for at in hand.blade_path { pen.line_to(at.x, at.y) }
  pen.stroke_style = "#9fe0ff"
  pen.line_width = 0.6
  pen.stroke()
}
