import ./helpers { plain_pot }

test "a classic pot has the volume of a cone with its point cut off" {
  // That's π × 85 × (50² + 50 × 35 + 35²) / 3, or 487 ml.
  expect plain_pot().volume() / 1000 == 487
}

test "every small pot takes about half a liter" (shape: Shape) {
  expect 450_000 < plain_pot(shape: shape).volume() < 520_000
}

test "a pot ends at its surface, its floor and its sloping wall" {
  pot = plain_pot()
  expect pot.contains(Point { x: 49.0, y: 1.0 }) and pot.contains(Point { z: -34.0, y: 85.0 })
  expect not pot.contains(Point { x: 49.0, y: 40.0 })
  expect not pot.contains(Point { y: -1.0 }) and not pot.contains(Point { y: 86.0 })
}

test "the layers run from the top down" {
  pot = Pot { ..plain_pot(), layers: [:bark, :soil, :soil, :grit] }
  expect pot.medium_in(2) == :bark and pot.medium_in(3) == :soil
  expect pot.medium_in(8) == :soil and pot.medium_in(9) == :grit
  expect pot.cell_at(Point { x: -30.0, y: 84.0 }) == grid.cell(11, 15)
}

expect plain_pot(finish: :clay, shape: :long_tom).description() == "small clay long tom"
