import ./helpers { plain_pot }

test "a classic pot has the volume of a cone with its point cut off" {
  // That's π × 85 × (50² + 50 × 35 + 35²) / 3, or 487 ml.
  expect plain_pot().volume() / 1000 == 487
}

test "every small pot takes about half a liter" (shape: Shape) {
  expect 450_000 < plain_pot(shape: shape).volume() < 520_000
}

test "a pot ends at its surface, its floor and its sloping wall" {
  pot = plain_pot()
  expect pot.contains(Point { x: 49.0, y: 1.0 }) and pot.contains(Point { z: -34.0, y: 85.0 })
  expect not pot.contains(Point { x: 49.0, y: 40.0 })
  expect not pot.contains(Point { y: -1.0 }) and not pot.contains(Point { y: 86.0 })
}

// The proofs that a ball fits take `contains` on trust, so each shape's wall is measured here.
fn wall_at(shape: Shape, girth: Girth, depth: Int) -> Int {
  pot = plain_pot(shape: shape, girth: girth)
  var radius = 0
  while pot.contains(point.around(F64(radius + 1), 2.0, F64(depth))) { radius += 1 }
  radius
}

test wall_at {
  :classic, :large, 83   => 82
  :classic, :large, 166  => 0
  :long_tom, :small, 117 => 30
  :bowl, :small, 27      => 55
  :bowl, :small, 55      => 0
  :jar, :small, 0        => 36
  :jar, :small, 75       => 31
  :hourglass, :small, 49 => 30
  :hourglass, :small, 91 => 50
}

test "the layers run from the top down" {
  pot = Pot { ..plain_pot(), layers: [:bark, :soil, :soil, :grit] }
  expect pot.medium_in(2) == :bark and pot.medium_in(3) == :soil
  expect pot.medium_in(8) == :soil and pot.medium_in(9) == :grit
  expect pot.cell_at(Point { x: -30.0, y: 84.0 }) == grid.cell(11, 15)
}

expect plain_pot(finish: :clay, shape: :long_tom).description() == "small clay long tom"
