// The sill as the canvas shows it, and what a press on it means.
import browser
import ../paint/camera { Camera, Flat, Frame }
import ../paint/leaves { Pose }
import ../paint/pen { Pen }
import ../paint/potted
import ../paint/pottery
import ../paint/room
import ../paint/watering_can { Can }
import ../state/can
import ../state/home

live positions = camera.positions(home.sill.residents.map(resident => resident.plant.bed.pot))
live pot = home.plant.bed.pot
pub live crown = camera.crown(@pot, @positions[home.chosen])

live frame = camera.frame_plant(@pot, leaves.reach(home.plant.kind, home.plant.foliage), @crown.x)

// The saucer and its shadow are kept above the controls, which cover this many pixels at the foot
// of the canvas. In a window so low that they cover most of it, there's no room for that.
pub fn frame_above(covered: F64, canvas: Flat) -> Frame {
  if covered > canvas.y * 0.6 { return @frame }
  lowest = pottery.saucer_radius(@pot) * camera.tilt + 4.0
  Camera { frame: @frame, canvas }.frame_within(canvas.y - covered, lowest)
}

pub live description = "{home.plant.name} on the windowsill, in a {@pot.description()}"

// What's on its way to where the state says that it should be. There's a droop for each plant.
pub data Motion { seconds: F64 = 0.0, droops: List<F64> = [], can: Can = Can {} }

// Closes the share `easing` of each gap.
pub fn Motion.follow(edit self, easing: F64, seconds: F64) {
  @seconds = seconds
  var droops = List<F64>()
  for index, resident in home.sill.residents {
    wanted = 1.0 - F64(resident.plant.foliage.turgor) / 100.0
    shown = @droops.get(index) else wanted
    droops.push(shown + (wanted - shown) * easing)
  }

  @droops = droops
  wanted_can = can_wanted() else Can { target: @can.target }
  if @can.presence < 0.02 { @can.target = wanted_can.target }
  @can += (wanted_can - @can) * easing
}

fn can_wanted() -> Can? {
  if can.pour is some(pour) and pour.plant == home.chosen {
    return Can { target: watering_can.target(@pot, pour.spout), presence: 1.0, tipping: 1.0 }
  }

  Can { target: watering_can.target(@pot, try can.hovering), presence: 0.85 }
}

pub fn Motion.pose(self, plant: Int) -> Pose { Pose { droop: @droops[plant], seconds: @seconds } }

pub fn paint(pen: Pen, seen: Camera, motion: Motion) {
  room.draw(pen, seen, home.sill.day, motion.seconds)
  for index, resident in home.sill.residents {
    at = camera.crown(resident.plant.bed.pot, @positions[index])
    pen.save()
    pen.translate(at.x, at.y)
    potted.draw(pen, potted.outside_of(resident.plant), motion.pose(index))
    pen.restore()
  }

  pen.save()
  pen.translate(@crown.x, @crown.y)
  watering_can.draw(pen, motion.can, motion.seconds)
  pen.restore()
}

// A press on the chosen plant waters it, and one nearer to another plant chooses that.
pub fn press(place: Flat) {
  if watering_can.spout_at(@pot, place - @crown) is some(spout) { return can.hold(spout) }
  distances = @positions.map(x => (x - place.x).abs().to_int_clamped())
  home.choose(distances.find(distances.min() else return) else return)
}

pub fn point_at(place: Flat) { can.aim(watering_can.spout_at(@pot, place - @crown)) }
