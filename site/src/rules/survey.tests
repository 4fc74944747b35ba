import ./helpers { plain_pot }
import ./point { Point }
import ./roots { Length, stem }

test "the living roots are measured, and the rotten ones only counted" {
  var ball = Roots()
  ball.sprout(Length { parent: stem, end: Point { x: -3.0, y: 4.0 } })
  ball.sprout(Length { parent: 1, end: Point { x: -3.0, y: 64.0 }, circles: 0 })
  ball.sprout(Length { parent: 1, end: Point { x: 4.0, y: 28.0 }, pot_number: 1 })
  ball.sprout(Length { parent: 3, end: Point { x: 4.0, y: 80.0 }, pot_number: 1, circles: 0 })
  ball.rot(Set.of([4]), 1)
  found = of(ball, plain_pot(), 1)
  expect found == Survey {
    millimeters: 90.0,
    living: 3,
    rotten: 1,
    circling: 1,
    grown_here: 1,
    top: 2,
    bottom: 1,
    left: 2,
  }

  expect found.circling_percent() == 34 and found.rotten_percent() == 25
}

test "each finding has its cause" {
  pot = plain_pot()
  even = Survey { living: 1000, grown_here: 1000, top: 330, middle: 340, bottom: 330, left: 500 }
  expect even.findings(pot) == [:even] and Survey {}.findings(pot) == [:bare]
  expect Survey { ..even, top: 600, left: 800 }.findings(pot) == [:shallow, :leaning_left]
  expect Survey { ..even, bottom: 600, left: 200 }.findings(pot) == [:deep, :leaning_right]
  expect Survey { ..even, rotten: 900 }.findings(pot) == [:bound, :rotting]
}

test "rot starts above 2%, a pot is full at 97%, and a lean starts above 68%" {
  pot = plain_pot()
  even = Survey { living: 980, grown_here: 980, top: 330, middle: 320, bottom: 330, left: 500 }
  expect Survey { ..even, rotten: 20 }.findings(pot) == [:even]
  expect Survey { ..even, rotten: 21 }.findings(pot) == [:rotting]
  expect not pot.is_filled_by(1842) and pot.is_filled_by(1843)
  leaning = [313, 314, 666, 667].map(left => Survey { ..even, left }.findings(pot))
  expect leaning == [[:leaning_right], [:even], [:even], [:leaning_left]]
}

test "under a quarter of the room is sparse, whatever the shape, and rot doesn't help to fill it" {
  pot = plain_pot()
  quarter = Survey { living: 475, grown_here: 400, top: 160, middle: 155, bottom: 160, left: 240 }
  expect quarter.findings(pot) == [:even]
  expect quarter.findings(plain_pot(girth: :medium)) == [:sparse]
  expect Survey { ..quarter, living: 474 }.findings(pot) == [:sparse]
  expect Survey { ..quarter, living: 474, rotten: 1400 }.findings(pot)
    == [:bound, :rotting, :sparse]
  expect Survey { living: 60, grown_here: 60, top: 60, left: 60 }.findings(pot) == [:sparse]
  expect Survey { living: 59, grown_here: 59, top: 59, left: 59 }.findings(pot) == [:bare]
}

test "a ball isn't rooted in until a tenth of it has grown in its pot" {
  pot = plain_pot()
  moved = Survey { living: 1000, grown_here: 99, top: 600, middle: 300, bottom: 100, left: 800 }
  expect moved.findings(pot) == [:not_rooted_in]
  expect moved.findings(plain_pot(girth: :large)) == [:not_rooted_in]
  expect Survey { ..moved, rotten: 900 }.findings(pot) == [:bound, :rotting, :not_rooted_in]
  expect Survey { ..moved, grown_here: 100 }.findings(pot) == [:shallow, :leaning_left]
  expect Survey { living: 59, grown_here: 0 }.findings(pot) == [:bare]
}

test "each living length is in one third of the depth, or hangs below the floor" {
  var ball = Roots()
  for y in [0.0, 17.99, 18.0, 27.0, 36.0, 36.01, 40.0, 50.0, 54.0, 54.01] {
    ball.sprout(Length { parent: stem, end: Point { y } })
  }

  // The bowl is 54 mm deep.
  found = of(ball, plain_pot(shape: :bowl), 0)
  expect (found.top, found.middle, found.bottom, found.hanging) == (2, 3, 4, 1)
}

// The findings for a ball that has rooted into a small pot, and doesn't lean.
fn by_depth(top: Int, middle: Int, bottom: Int, hanging: Int) -> List<Finding> {
  living = top + middle + bottom + hanging
  found = Survey { living, grown_here: living, top, middle, bottom, hanging, left: living / 2 }
  found.findings(plain_pot())
}

test by_depth {
  100, 450, 450, 0  => [:even]
  99, 451, 450, 0   => []
  450, 100, 450, 0  => [:even]
  451, 99, 450, 0   => []
  450, 450, 100, 0  => [:even]
  451, 450, 99, 0   => [:shallow]
  580, 210, 210, 0  => [:even]
  581, 210, 209, 0  => [:shallow]
  1000, 0, 0, 0     => [:shallow]
  240, 240, 520, 0  => [:even]
  240, 239, 521, 0  => [:deep]
  240, 239, 21, 500 => [:deep]
  300, 301, 99, 300 => []
}
