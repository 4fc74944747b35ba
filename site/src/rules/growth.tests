import ./bed { Climate }
import ./helpers { plain_pot }

// Grows roots for some days in a pot whose cells are as damp as `damp_in` says.
fn grown(pot: Pot, days: Int, damp_in: fn(grid.Cell) -> Int) -> Roots {
  climate = List.filled_by(cell_count, cell => Climate { damp: damp_in(cell), air: 300 })
  var ball = Roots(), rng = random.new(3)
  for number in 0..days {
    around = Surroundings { pot, climate, crowds: census(ball, pot), comfort: 200 }
    grow(edit ball, around, Day { number, home: 0, tips: 20 }, edit rng)
  }

  ball
}

test "roots fill a damp pot and stop, and those that circle are at its wall" {
  pot = plain_pot(shape: :jar)
  ball = grown(pot, 90, _ => 900)
  expect ball.lengths.size == 1900
  circling = ball.lengths.values().filter(length => length.circles is not none)
  at_wall = circling.count(length => pot.radius_at(length.end.y) - length.end.radius() < 2.0)
  expect circling.size > 400 and at_wall * 10 > circling.size * 8
}

test "the seven main roots get no further than the stem in a dry pot" {
  expect grown(plain_pot(), 40, _ => 0).lengths.size == 7
}

test "roots gather on the damp side" {
  ball =
    grown(plain_pot(), 40, cell => if grid.across(grid.column_of(cell)) > 0.0 { 900 } else { 60 })
  expect ball.lengths.count((_, length) => length.end.x > 0.0) * 10 > ball.lengths.size * 8
}

test "roots rot only after days without air, and later fall away" {
  pot = plain_pot()
  var ball = grown(pot, 30, _ => 900), rng = random.new(1)
  size = ball.lengths.size
  decay(edit ball, pot, List.filled(cell_count, 3), 30, edit rng)
  expect ball.living_count() == size
  decay(edit ball, pot, List.filled(cell_count, 4), 30, edit rng)
  living = ball.living_count()
  expect living < size and ball.lengths.size == size
  decay(edit ball, pot, List.filled(cell_count, 0), 75, edit rng)
  expect ball.lengths.size == size
  decay(edit ball, pot, List.filled(cell_count, 0), 76, edit rng)
  expect ball.lengths.size == living
}
