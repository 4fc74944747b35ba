import ./helpers { plain_pot }
import ./point { Point }
import ./roots { Length, stem }

test "the living roots are measured, and the rotten ones only counted" {
  var ball = Roots()
  ball.sprout(Length { parent: stem, end: Point { x: -3.0, y: 4.0 } })
  ball.sprout(Length { parent: 1, end: Point { x: -3.0, y: 64.0 }, circles: 0 })
  ball.sprout(Length { parent: 1, end: Point { x: 4.0, y: 28.0 }, home: 1 })
  ball.sprout(Length { parent: 3, end: Point { x: 4.0, y: 80.0 }, home: 1, circles: 0 })
  ball.rot(Set.of([4]), 1)
  found = of(ball, plain_pot(), 1)
  expect found == Survey {
    millimeters: 90.0,
    living: 3,
    rotten: 1,
    circling: 1,
    grown_here: 1,
    top: 2,
    bottom: 1,
    left: 2,
  }

  expect found.circling_percent() == 34 and found.rotten_percent() == 25
}

test "each finding has its cause" {
  pot = plain_pot()
  even = Survey { living: 1000, grown_here: 1000, top: 330, bottom: 330, left: 500 }
  expect even.findings(pot) == [:even] and Survey {}.findings(pot) == [:bare]
  expect Survey { ..even, top: 600, left: 800 }.findings(pot) == [:shallow, :leaning_left]
  expect Survey { ..even, bottom: 600, left: 200 }.findings(pot) == [:deep, :leaning_right]
  expect Survey { ..even, rotten: 900 }.findings(pot) == [:bound, :rotting]
}

test "under a quarter of the room is sparse, whatever the shape, and rot doesn't help to fill it" {
  pot = plain_pot()
  quarter = Survey { living: 475, grown_here: 400, top: 160, bottom: 160, left: 240 }
  expect quarter.findings(pot) == [:even]
  expect quarter.findings(plain_pot(girth: :medium)) == [:sparse]
  expect Survey { ..quarter, living: 474 }.findings(pot) == [:sparse]
  expect Survey { ..quarter, living: 474, rotten: 1400 }.findings(pot)
    == [:bound, :rotting, :sparse]
  expect Survey { living: 60, grown_here: 60, top: 60, left: 60 }.findings(pot) == [:sparse]
  expect Survey { living: 59, grown_here: 59, top: 59, left: 59 }.findings(pot) == [:bare]
}

test "a ball isn't rooted in until a tenth of it has grown in its pot" {
  pot = plain_pot()
  moved = Survey { living: 1000, grown_here: 99, top: 600, bottom: 100, left: 800 }
  expect moved.findings(pot) == [:not_rooted_in]
  expect moved.findings(plain_pot(girth: :large)) == [:not_rooted_in]
  expect Survey { ..moved, rotten: 900 }.findings(pot) == [:bound, :rotting, :not_rooted_in]
  expect Survey { ..moved, grown_here: 100 }.findings(pot) == [:shallow, :leaning_left]
  expect Survey { living: 59, grown_here: 0 }.findings(pot) == [:bare]
}
