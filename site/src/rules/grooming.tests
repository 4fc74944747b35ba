import ./helpers { plain_pot }
import ./plant { Plant }
import ./roots { stem }

fn pot_bound(seed: u32 = 5) -> Plant {
  var grown = Plant("Test", :pilea, seed, plain_pot(finish: :clay))
  for day in 0..60 {
    if day % 4 == 0 { grown.water(:above(0), 140) }
    grown.pass_day()
  }

  grown
}

fn circling(ball: Roots) -> Int {
  ball.lengths.count((_, length) => length.circles is not none)
}

fn hanging_chain() -> Roots {
  var ball = Roots()
  for id in 0..3 {
    ball.sprout(Length { parent: id, end: down * F64(5 * id + 5), circles: 0 })
  }

  ball
}

test "a stump becomes a tip, and a trim to fit spares what's inside" {
  var ball = hanging_chain()
  ball.sprout(Length { parent: 3, end: down * 60.0 })
  ball.sprout(Length { parent: 4, end: down * 20.0 })
  trim_to_fit(edit ball, plain_pot(shape: :bowl))
  expect ball.ids() == [1, 2, 3] and ball.tips() == [3] and circling(ball) == 2
}

test "a held root swings toward the pull, and the rest of it follows" {
  var ball = hanging_chain()
  tease(edit ball, Set.of([2]), 0, _ => Point { x: 3.0, y: -1.0 })
  ends = ball.lengths.values().map(length => length.end)
  expect ends == [down * 5.0, Point { x: 3.0, y: 9.0 }, Point { x: 0.764, y: 13.472 }]
  expect circling(ball) == 2
}

test "a woody root gives less than a young one" {
  var ball = hanging_chain()
  tease(edit ball, Set.of([2]), 1, _ => Point { x: 3.0, y: -1.0 })
  expect ball.lengths.get(2)?.end == some(Point { x: 0.78, y: 9.939 })
}

test "no pull stretches a root, or lifts it above the stem" (pulls: List<(i8, i8, i8)>) {
  var ball = hanging_chain()
  for (x, y, z) in pulls {
    before = copy ball
    tease(edit ball, Set.of([1, 3]), 0, _ => Point { x: F64(x), y: F64(y), z: F64(z) })
    for id, length in ball.lengths {
      was = before.lengths.get(id) else panic("teasing loses no root")
      expect (length.end - ball.start_of(length)).length()
        .is_near((was.end - before.start_of(was)).length(), 0.01)
      expect length.end.y >= 0.0
    }
  }
}

// The most that any length has been stretched or squashed, in millimeters.
fn worst_strain(before: Roots, after: Roots) -> F64 {
  var worst = 0.0
  for id, was in before.lengths {
    length = after.lengths.get(id) else panic("teasing loses no root")
    span = (length.end - after.start_of(length)).length()
    worst = max(worst, (span - (was.end - before.start_of(was)).length()).abs())
  }

  worst
}

test "loosening a grown ball stretches no root, and leaves its rot in place" {
  var before = copy pot_bound().ball
  before.rot(Set.of([3]), 60)
  var loose = copy before
  loosen(edit loose, 0)
  expect worst_strain(before, loose) < 0.01
  expect rotten(loose) == rotten(before) and rotten(loose).size > 10
  expect extent(loose).1 > extent(before).1 + 5.0
}

type Offset = (i8, i8, i8)
type Offsets = List<Offset> where 1 <= it.size <= 5

// The same pull is given `times` times, in hundredths of a millimeter.
data Tug { held: u8, pull: Offset, times: u8, is_woody: Bool }
type Tugs = List<Tug> where it.size <= 5

fn scaled(offset: Offset, scale: F64) -> Point {
  Point { x: F64(offset.0), y: F64(offset.1), z: F64(offset.2) } * scale
}

test "however long a root is teased, it's as long as it grew" (chain: Offsets, tugs: Tugs) {
  var grown = Roots(), end = Point {}
  for parent, offset in chain {
    end += scaled(offset, 0.07)
    grown.sprout(Length { parent, end: Point { ..end, y: end.y.abs() }.rounded() })
  }

  var ball = copy grown
  for tug in tugs {
    held = Set.of([Int(tug.held) % chain.size + 1])
    for _ in 0..tug.times {
      tease(edit ball, held, if tug.is_woody { 1 } else { 0 }, _ => scaled(tug.pull, 0.01))
    }

    expect worst_strain(grown, ball) < 0.01
  }
}

test "ten seconds of slow combing stretches no root" {
  before = copy pot_bound().ball
  var combed = copy before
  for step in 0..600 {
    fingers = Point { x: F64(step) * 0.05, y: 40.0 }
    held = select(combed, length => (Point { ..length.end, z: 0.0 } - fingers).length() < 8.5)
    tease(edit combed, held, 0, _ => Point { x: 0.04 })
  }

  expect combed != before and worst_strain(before, combed) < 0.01
}

// How many new lengths have got well clear of the old ball after three weeks in a larger pot.
fn explorers(take repotted: Plant, ball: Roots) -> Int {
  expect repotted.repot(ball, plain_pot(girth: :large))
  for day in 0..21 {
    if day % 7 == 0 { repotted.water(:above(0), 600) }
    repotted.pass_day()
  }

  repotted.ball.lengths.count((_, length) => length.pot_number == 1 and length.end.radius() > 60.0)
}

test "a loosened ball spreads into a new pot faster than one that's left circling" {
  set_time_limit(120s)
  var from_loose = 0, from_circling = 0
  for seed in 1..=16 {
    grown = pot_bound(seed: u32(seed))
    var loose = copy grown.ball
    loosen(edit loose, 0)
    expect circling(grown.ball) > 500 and circling(loose) == 0
    from_loose += explorers(grown, loose)
    from_circling += explorers(grown, grown.ball)
  }

  expect from_loose * 2 > from_circling * 3
}

test "a plant that has lost every root makes new ones" {
  var grown = pot_bound(), ball = copy grown.ball
  trim(edit ball, select(ball, length => length.parent == stem))
  expect ball.lengths.is_empty() and grown.put_back(ball)
  for day in 0..60 {
    if day % 4 == 0 { grown.water(:above(0), 140) }
    grown.pass_day()
  }

  expect grown.ball.living_count() > 500 and grown.foliage.turgor > 75
}
