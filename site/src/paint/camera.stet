// Where things are on the canvas. The scene is measured in millimeters, with y pointing down and
// the sill at y = 0.
import ../rules/point { Point }
import ../rules/pot { Pot }

// We look slightly down on everything, so a circle is drawn as an ellipse this flat.
pub const tilt = 0.2

// How far the mix is below the rim, and how thick a pot's wall and floor are.
pub const headroom = 9.0
pub const wall = 4.0
const foot = 9.0

pub data Flat { x: F64 = 0.0, y: F64 = 0.0 }
pub Flat is vector

pub fn Flat.length(self) -> F64 { @x.hypot(@y) }

// The part of the scene that has to be in view.
pub data Frame { center: Flat, size: Flat }
pub Frame is vector

pub data Camera { frame: Frame, canvas: Flat }

// Pixels to the millimeter.
pub fn Camera.zoom(self) -> F64 { min(@canvas.x / @frame.size.x, @canvas.y / @frame.size.y) }

pub fn Camera.to_scene(self, pixel: Flat) -> Flat {
  @frame.center + (pixel - @canvas / 2.0) / @zoom()
}

pub fn Camera.to_canvas(self, place: Flat) -> Flat {
  (place - @frame.center) * @zoom() + @canvas / 2.0
}

// A frame that has everything down to `lowest` in the canvas's top `room` pixels. It's this one if
// that's so already, and it's moved up before it's made smaller.
pub fn Camera.frame_within(self, room: F64, lowest: F64) -> Frame {
  if @to_canvas(Flat { y: lowest }).y <= room { return @frame }
  top = @frame.center.y - @frame.size.y / 2.0
  zoom = min(@zoom(), room / (lowest - top))
  center = Flat { ..@frame.center, y: lowest - (room - @canvas.y / 2.0) / zoom }
  Frame { center, size: @canvas / zoom }
}

// Where a point in a pot is drawn, measured from the foot of the stem.
pub fn project(point: Point) -> Flat { Flat { x: point.x, y: point.y + point.z * tilt } }

// Where the stem meets the mix, for a pot that stands at `x`.
pub fn crown(pot: Pot, x: F64) -> Flat { Flat { x, y: -pot.depth() - foot } }

// Where each pot stands along the sill.
pub fn positions(pots: [Pot]) -> List<F64> {
  var found = List<F64>(), x = 0.0
  for pot in pots {
    elbow_room = 52.0 + pot.widest() * 1.05
    found.push(x + elbow_room)
    x += 2.0 * elbow_room
  }

  found
}

// A whole plant whose leaves have this reach, with room above it for the can.
pub fn frame_plant(pot: Pot, reach: F64, x: F64) -> Frame {
  top = crown(pot, x).y - max(reach + 35.0, 190.0)
  bottom = 62.0 + pot.widest() * tilt
  width = max(1.7 * reach, 2.0 * pot.widest() + 170.0)
  Frame { center: Flat { x, y: (top + bottom) / 2.0 }, size: Flat { x: width, y: bottom - top } }
}

// A root ball of this size that hangs from `stem`, with the foot of its leaves.
pub fn frame_ball(radius: F64, depth: F64, stem: Flat) -> Frame {
  size = Flat { x: 2.5 * radius, y: (depth + 2.0 * radius * tilt) * 1.42 }
  Frame { center: stem + Flat { y: depth * 0.5 }, size }
}

test "a pixel leads back to the place that it shows" {
  frame = Frame { center: Flat { x: 100.0, y: -50.0 }, size: Flat { x: 200.0, y: 100.0 } }
  camera = Camera { frame, canvas: Flat { x: 800.0, y: 600.0 } }
  expect camera.to_canvas(Flat { x: 110.0, y: -60.0 }) == Flat { x: 440.0, y: 260.0 }
  expect camera.to_scene(Flat { x: 440.0, y: 260.0 }) == Flat { x: 110.0, y: -60.0 }
}
