import ./bed { Climate }
import ./helpers { plain_pot }

// Grows roots for some days in a pot whose cells are as damp as `damp_in` says.
fn grown(pot: Pot, days: Int, damp_in: fn(grid.Cell) -> Int) -> Roots {
  climate = List.filled_by(cell_count, cell => Climate { damp: damp_in(cell), air: 300 })
  var ball = Roots(), rng = random.new(3)
  for number in 0..days {
    around = Surroundings { pot, climate, crowds: census(ball, pot), comfort: 200 }
    grow(edit ball, around, Day { number, pot_number: 0, tips: 20 }, edit rng)
  }

  ball
}

test "roots fill a damp pot and stop, and those that circle are at its wall" {
  pot = plain_pot(shape: :jar)
  ball = grown(pot, 90, _ => 900)
  expect ball.lengths.size == 1900
  circling = ball.lengths.values().filter(length => length.circles is not none)
  at_wall = circling.count(length => pot.radius_at(length.end.y) - length.end.radius() < 2.0)
  expect circling.size > 400 and at_wall * 10 > circling.size * 8
}

test "the seven main roots get no further than the stem in a dry pot" {
  expect grown(plain_pot(), 40, _ => 0).lengths.size == 7
}

test "roots gather on the damp side" {
  ball =
    grown(plain_pot(), 40, cell => if grid.across(grid.column_of(cell)) > 0.0 { 900 } else { 60 })
  expect ball.lengths.count((_, length) => length.end.x > 0.0) * 10 > ball.lengths.size * 8
}

// A root that's heading along `heading` and ends at `end`, after its tip has had one turn to grow.
fn next_length(end: Point, heading: Point, climate: List<Climate>, seed: Int) -> Length {
  pot = plain_pot()
  var ball = Roots(), rng = random.new(seed)
  ball.sprout(Length { parent: stem, end: end - heading })
  ball.sprout(Length { parent: 1, end, vigor: 9 })
  around = Surroundings { pot, climate, crowds: List.filled(cell_count, 0), comfort: 200 }
  for _ in 0..100 {
    if ball.lengths.size == 2 {
      advance(edit ball, 2, around, Day { number: 5, pot_number: 1, tips: 1 }, edit rng)
    }
  }

  ball.lengths.get(3) else panic("the tip has grown")
}

test "a tip that's heading down between air and mud turns to the air" (is_airy_on_right: Bool) {
  climate = List.filled_by(cell_count, cell => {
    Climate {
      damp: 900,
      air: if (grid.across(grid.column_of(cell)) > 0.0) == is_airy_on_right { 200 } else { 40 },
    }
  })

  turns = List.filled_by(100, seed => next_length(Point { y: 20.0 }, down, climate, seed))
  expect turns.count(length => (length.end.x >= 0.0) == is_airy_on_right) >= 95
}

test "a tip circles the pot that it's in once it meets the wall, and not before" (seed: u8) {
  climate = List.filled(cell_count, Climate { damp: 900, air: 300 })
  outward = Point { x: 1.0 }

  // The wall is 44.7 mm out at this depth, and a stride is 5.2 mm.
  early = next_length(Point { x: 38.0, y: 30.0 }, outward, climate, seed)
  expect early.circles is none and early.end.x > 41.0
  at_wall = next_length(Point { x: 43.0, y: 30.0 }, outward, climate, seed)
  expect at_wall.circles == some(1) and at_wall.end.z.abs() > 4.0
}

test "roots rot only after days without air, and later fall away" {
  pot = plain_pot()
  var ball = grown(pot, 30, _ => 900), rng = random.new(1)
  size = ball.lengths.size
  decay(edit ball, pot, List.filled(cell_count, 3), 30, edit rng)
  expect ball.living_count() == size
  decay(edit ball, pot, List.filled(cell_count, 4), 30, edit rng)
  living = ball.living_count()
  expect living < size and ball.lengths.size == size
  decay(edit ball, pot, List.filled(cell_count, 0), 75, edit rng)
  expect ball.lengths.size == size
  decay(edit ball, pot, List.filled(cell_count, 0), 76, edit rng)
  expect ball.lengths.size == living
}
