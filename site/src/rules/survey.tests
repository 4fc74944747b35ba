import ./helpers { plain_pot }
import ./point { Point }
import ./roots { Length, stem }

test "the living roots are measured, and the rotten ones only counted" {
  var ball = Roots()
  ball.sprout(Length { parent: stem, end: Point { x: -3.0, y: 4.0 } })
  ball.sprout(Length { parent: 1, end: Point { x: -3.0, y: 64.0 }, circles: 0 })
  ball.sprout(Length { parent: 1, end: Point { x: 4.0, y: 28.0 } })
  ball.sprout(Length { parent: 3, end: Point { x: 4.0, y: 80.0 }, circles: 0 })
  ball.rot(Set.of([4]), 1)
  found = of(ball, plain_pot())
  expect found
    == Survey { millimeters: 90.0, living: 3, rotten: 1, circling: 1, top: 2, bottom: 1, left: 2 }
  expect found.circling_percent() == 34 and found.rotten_percent() == 25
}

test "each finding has its cause" {
  pot = plain_pot()
  even = Survey { living: 100, top: 33, bottom: 33, left: 50 }
  expect even.findings(pot) == [:even] and Survey {}.findings(pot) == [:bare]
  expect Survey { ..even, top: 60, left: 80 }.findings(pot) == [:shallow, :leaning_left]
  expect Survey { ..even, bottom: 60, left: 20 }.findings(pot) == [:deep, :leaning_right]
  expect Survey { ..even, rotten: 1800 }.findings(pot) == [:bound, :rotting]
}
