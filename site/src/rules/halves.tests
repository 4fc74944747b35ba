import math { pi }
import ./hand_me_downs
import ./helpers { plain_pot }
import ./roots { Length }

// Each length is its parent's id, and how far right of the stem and into the room it ends.
fn ball_of(lengths: [(Id, F64, F64)]) -> Roots {
  var ball = Roots()
  for (parent, x, z) in lengths { ball.sprout(Length { parent, end: Point { x, y: 10.0, z } }) }
  ball
}

fn ids_of(halves: Halves) -> (List<Id>, List<Id>) {
  (halves.balls.old_plant.ids(), halves.balls.new_plant.ids())
}

test "a main root goes whole to the side that most of it is on, and a tie stays" {
  crosses_over = [(stem, -1.0, 0.0), (1, 1.0, 0.0), (2, 2.0, 0.0)]
  is_tied = [(stem, 9.0, 0.0), (4, -1.0, 0.0)]
  ball = ball_of(crosses_over[..] + is_tied)
  expect ids_of(Halves(ball, 0.0)) == ([4, 5], [1, 2, 3])
  expect ids_of(Halves(ball, pi)) == ([1, 2, 3, 4, 5], [])
}

test "a root that's in line with the stem isn't right of it, at any quarter turn" {
  ball = ball_of([(stem, 5.0, 0.0), (stem, 0.0, 5.0), (stem, -5.0, 0.0), (stem, 0.0, -5.0)])
  given = [0.0, 90.0, -180.0, -90.0].map(degrees => ids_of(Halves(ball, degrees.to_radians())).1)
  expect given == [[1], [4], [3], [2]]
}

test "rotten lengths help to choose a side, but are no part of a share" {
  var ball = ball_of([(stem, -1.0, 0.0), (1, 1.0, 0.0), (2, 2.0, 0.0), (stem, -3.0, 0.0)])
  ball.rot(Set.of([2]), 7)
  halves = Halves(ball, 0.0)
  expect ids_of(halves) == ([4], [1, 2, 3]) and halves.share() == Share { part: 1, whole: 2 }
  ball.rot(Set.of([1, 4]), 8)
  expect Halves(ball, 0.0).share() is none and Halves(Roots(), 0.0).share() is none
}

test "a trim touches one half, and leaves the shares as they were" {
  var halves =
    Halves(ball_of([(stem, -1.0, 0.0), (1, -90.0, 0.0), (stem, 1.0, 0.0), (3, 90.0, 0.0)]), 0.0)
  halves.trim_to_fit(:new_plant, plain_pot())
  expect ids_of(halves) == ([1, 2], [3]) and halves.share() == Share { part: 2, whole: 4 }
}

test "the halves agree with walking from each length to the stem" (lengths: List<(u8, i8)>) {
  var ball = Roots()
  for count, (parent, x) in lengths {
    ball.sprout(Length { parent: Int(parent) % (count + 1), end: Point { x: F64(x) } })
  }

  mains = Map.of(ball.ids(), id => {
    var at = id
    while ball.lengths[at].parent != stem { at = ball.lengths[at].parent }
    (id, at)
  })

  given = ball.ids().filter(id => {
    root = ball.ids().filter(other => mains[other] == mains[id])
    root.count(other => ball.lengths[other].end.x > 0.0) * 2 > root.size
  })

  expect ids_of(Halves(ball, 0.0)) == (ball.ids().filter(id => not given.has(id)), given)
}

test "Old Penny's 4,600 lengths come apart as 1,470 and 3,130" {
  halves = Halves(hand_me_downs.first_sill().residents[1].plant.ball, 0.0)
  expect halves.living == Pair { old_plant: 1470, new_plant: 3130 }
}
