// Which roots are under the pointer. Places are measured from the foot of the stem, and `turn` is
// the angle at which the ball is drawn.
import ../rules/grooming
import ../rules/point
import ../rules/roots { Id, Roots }
import ./camera { Flat, project }

pub fn within(ball: Roots, turn: F64, place: Flat, reach: F64) -> Set<Id> {
  grooming.select(ball, length => (project(length.end.turned(turn)) - place).length() <= reach)
}

// The one root that's closest, if any is within reach.
pub fn nearest(ball: Roots, turn: F64, place: Flat, reach: F64) -> Set<Id> {
  var found = Set<Id>(), least = reach
  for id, length in ball.lengths {
    middle = (ball.start_of(length) + length.end) / 2.0
    distance = (project(middle.turned(turn)) - place).length()
    if distance < least { (found, least) = (Set.of([id]), distance) }
  }

  found
}

// The roots that a stroke of the blade crosses, at the front of the ball or the back.
pub fn crossed(ball: Roots, turn: F64, from: Flat, to: Flat) -> Set<Id> {
  grooming.select(ball, length => {
    (start, end) = (project(ball.start_of(length).turned(turn)), project(length.end.turned(turn)))
    is_left(from, to, start) != is_left(from, to, end)
      and is_left(start, end, from) != is_left(start, end, to)
  })
}

fn is_left(from: Flat, to: Flat, place: Flat) -> Bool {
  (to.x - from.x) * (place.y - from.y) < (to.y - from.y) * (place.x - from.x)
}

test "the pointer finds a root where it's drawn, however the ball is turned" {
  var ball = Roots()
  ball.sprout(roots.Length { parent: roots.stem, end: point.Point { x: 20.0, y: 20.0 } })
  ball.sprout(roots.Length { parent: roots.stem, end: point.Point { x: -20.0, y: 20.0 } })
  (from, to) = (Flat { x: 1.0, y: 10.0 }, Flat { x: 30.0, y: 10.0 })
  expect crossed(ball, 0.0, from, to) == Set.of([1])
    and crossed(ball, 3.14, from, to) == Set.of([2])
  expect crossed(ball, 0.0, from, Flat { x: 8.0, y: 10.0 }).is_empty()
  expect nearest(ball, 0.0, Flat { x: -9.0, y: 9.0 }, 30.0) == Set.of([2])
  expect nearest(ball, 0.0, Flat { y: 90.0 }, 30.0).is_empty()
  expect within(ball, 0.0, Flat { x: 18.0, y: 18.0 }, 5.0) == Set.of([1])
}
