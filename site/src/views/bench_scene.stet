// The bench as the canvas shows it, and what the pointer does there.
import browser
import math { tau }
import ../paint/camera { Camera, Flat, Frame }
import ../paint/cutaway
import ../paint/leaves { Pose }
import ../paint/pen { Pen, ease, gradient, rgb }
import ../paint/pottery
import ../paint/root_ball { Showing }
import ../rules/pot { Pot }
import ../state/bench
import ../state/home
import ./sill_scene

const seconds_to_reveal = 2.6

live pot = home.plant.bed.pot
live strands = root_ball.strands_of(bench.ball, home.plant.home())
live climate = home.plant.bed.climate()

pub live frame = camera.frame_ball(@pot.widest(), @pot.depth(), sill_scene.crown)
pub live description = "The root ball of {home.plant.name}, out of its pot"

// `reveal` runs from 0 when the plant is in its pot to 1 when it's on the bench, and `water` from 0
// to 1 as the cutaway fades in.
pub data Motion { plant: Int = 0, reveal: F64 = 0.0, water: F64 = 0.0 }

pub fn Motion.follow(edit self, catch_up: F64, elapsed: F64) {
  step = elapsed / seconds_to_reveal
  @reveal = (if bench.is_out { @reveal + step } else { min(@reveal, 0.45) - step }).clamp(0.0, 1.0)
  if @plant != home.chosen and not bench.is_out { @reveal = 0.0 }
  @plant = home.chosen
  @water += ((if bench.lens == :water { 1.0 } else { 0.0 }) - @water) * catch_up
}

// How much of the room the bench hides.
pub fn Motion.cover(self) -> F64 { ease(@reveal, 0.0, 0.22) }

// The room goes dark, the pot slides off, the mix falls away and the ball turns once.
pub fn paint(pen: Pen, seen: Camera, motion: Motion, pose: Pose) {
  paint_backdrop(pen, seen, motion.cover())
  pen.save()
  pen.translate(sill_scene.crown.x, sill_scene.crown.y)
  flourish = if bench.is_out { tau * ease(motion.reveal, 0.3, 1.0) } else { 0.0 }
  turn = bench.degrees.to_radians() + flourish
  pot_gone = ease(motion.reveal, 0.08, 0.45)
  paint_pot(pen, pot_gone, pottery.draw_back)
  paint_mix(pen, max(motion.water, 1.0 - ease(motion.reveal, 0.3, 0.55)), motion.water, turn)
  pen.global_alpha = ease(motion.reveal, 0.4, 0.7) * (1.0 - motion.water)
  paint_earlier_pots(pen)
  pen.global_alpha = 1.0 - 0.4 * motion.water
  root_ball.draw(pen, @strands, Showing { turn, radius: @pot.widest(), day: bench.age_shown })
  paint_pot(pen, pot_gone, pottery.draw_front)
  pen.global_alpha = 1
  leaves.draw(pen, home.plant.kind, home.plant.foliage, pose)
  pen.restore()
  shade_top(pen, seen, motion.cover())
}

// The leaves fade into the dark, so that the eye goes to the roots.
fn shade_top(pen: Pen, seen: Camera, alpha: F64) {
  (from, to) =
    (seen.to_scene(Flat {}), seen.to_scene(Flat { ..seen.canvas, y: seen.canvas.y * 0.2 }))
  dark = rgb(0x0e1512)
  pen.fill_style = gradient(pen, Flat { y: from.y }, Flat { y: to.y }, [
    (0.0, dark.css(alpha: 0.8 * alpha)),
    (1.0, dark.css(alpha: 0.0)),
  ])
  pen.fill_rect(from.x, from.y, to.x - from.x, to.y - from.y)
}

fn paint_backdrop(pen: Pen, seen: Camera, alpha: F64) {
  (from, to) = (seen.to_scene(Flat {}), seen.to_scene(seen.canvas))
  middle = seen.frame.center
  lamp = pen.create_radial_gradient(
    middle.x,
    middle.y,
    0,
    middle.x,
    middle.y,
    (to - from).length() / 2.0,
  )
  lamp.add_color_stop(0, rgb(0x24332a).css(alpha: alpha))
  lamp.add_color_stop(1, rgb(0x0e1512).css(alpha: alpha))
  pen.fill_style = lamp
  pen.fill_rect(from.x, from.y, to.x - from.x, to.y - from.y)
}

fn paint_mix(pen: Pen, mix_alpha: F64, water_alpha: F64, turn: F64) {
  pen.global_alpha = mix_alpha
  if mix_alpha > 0.01 { cutaway.draw_mix(pen, @pot) }
  pen.global_alpha = water_alpha
  if water_alpha > 0.01 {
    cutaway.draw_water(pen, @pot, @climate, home.plant.kind.needs_air, turn)
  }
}

// While the past is replayed, each pot appears on the day that the plant moved into it.
fn paint_earlier_pots(pen: Pen) {
  for index, pot_lived_in in home.plant.pots() {
    if home.plant.moved_in(index) > bench.age_shown { break }
    root_ball.draw_ghost(
      pen,
      pot_lived_in,
      root_ball.color_of(home.plant.home() - index).css(alpha: 0.6),
    )
  }
}

fn paint_pot(pen: Pen, gone: F64, draw_part: fn(Pen, Pot)) {
  if gone >= 1.0 { return }
  pen.save()
  pen.global_alpha = 1.0 - ease(gone, 0.6, 1.0)
  pen.translate(0, gone * (@pot.depth() + 60.0))
  draw_part(pen, @pot)
  pen.restore()
}

// Where the pointer was last, while it's pressed.
var hand: Flat? = none

pub fn press(place: Flat) { @hand = place }

pub fn point_at(place: Flat) {
  from = @hand else return
  bench.turn_to(bench.degrees - ((place.x - from.x) / @pot.widest()).to_degrees())
  @hand = place
}

pub fn release() { @hand = none }
