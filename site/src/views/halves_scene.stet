// The two halves of a root ball as the canvas shows them, with the old plant on the left.
import browser
import ../paint/camera { Flat, Frame }
import ../paint/cutaway
import ../paint/leaves { Pose }
import ../paint/pen { Pen }
import ../paint/root_ball { Showing }
import ../rules/grooming
import ../rules/pair { Pair, Side }
import ../state/bench
import ../state/dividing
import ../state/home
import ./sill_scene

live strands =
  dividing.halves.balls.map(ball => root_ball.strands_of(ball, home.plant.pot_number()))

live doomed = Pair {
  old_plant: dividing.halves.balls.old_plant.beyond(dividing.overhangs.old_plant),
  new_plant: dividing.halves.balls.new_plant.beyond(dividing.overhangs.new_plant),
}

live extent = grooming.extent(bench.ball)

live radius =
  max(max(dividing.pots.old_plant.widest(), dividing.pots.new_plant.widest()), @extent.0)

live depth = max(max(dividing.pots.old_plant.depth(), dividing.pots.new_plant.depth()), @extent.1)

// A main root may go right round the stem, so each half is given the width of the whole ball.
live spread = @radius * 1.15

pub live frame = camera.frame_ball(@radius, @depth, sill_scene.crown)
  + Frame { center: Flat {}, size: Flat { x: 2.0 * @spread } }

pub fn paint(pen: Pen, pose: Pose) {
  for side in Side.all {
    pen.save()
    pen.translate(if side == :old_plant { -@spread } else { @spread }, 0)
    if dividing.is_potting { cutaway.draw_potted(pen, dividing.pots.of(side)) }
    root_ball.draw(pen, @strands.of(side), Showing {
      turn: bench.degrees.to_radians(),
      radius: @radius,
      day: home.plant.age,
      doomed: if dividing.is_potting { @doomed.of(side) } else { Set() },
    })

    if dividing.leaves is some(parts) {
      leaves.draw(pen, home.plant.kind, parts.of(side), pose)
    } else if side == :old_plant {
      leaves.draw(pen, home.plant.kind, home.plant.foliage, pose)
    }

    pen.restore()
  }
}
