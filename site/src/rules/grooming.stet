// What a gardener does to a root ball: trimming it, and teasing it loose.
import ./point { Point, down }
import ./pot { Pot }
import ./roots { Id, Length, Roots, is_beyond }

const stump_vigor = 30

// Roots from earlier pots have turned woody, and give only this much.
const woody_give = 0.25

pub fn select(ball: Roots, is_wanted: pure fn(Length) -> Bool) -> Set<Id> {
  claim every id, length in ball.lengths { result.has(id) == is_wanted(length) }

  var found = Set<Id>()
  for id, length in ball.lengths {
    invariant every other, seen in ball.lengths {
      found.has(other) == (not _rest.has(other) and is_wanted(seen))
    }

    if is_wanted(length) { found.add(id) }
  }

  found
}

pub fn rotten(ball: Roots) -> Set<Id> {
  claim every id, length in ball.lengths { result.has(id) == not length.is_alive() }

  select(ball, length => not length.is_alive())
}

pub fn outside(ball: Roots, pot: Pot) -> Set<Id> {
  select(ball, length => not pot.contains(length.end))
}

pub fn lowest_fifth(ball: Roots) -> Set<Id> {
  (_, depth) = extent(ball)
  select(ball, length => length.end.y > depth * 0.8)
}

// How far the ball reaches outward and downward.
pub fn extent(ball: Roots) -> (F64, F64) {
  var radius = 0.0, depth = 0.0
  for _, length in ball.lengths {
    radius = max(radius, length.end.radius())
    depth = max(depth, length.end.y)
  }

  (radius, depth)
}

// The share of all the lengths, living or rotten, that these cuts would take. It's rounded up.
pub fn percent_lost(ball: Roots, cuts: Set<Id>) -> Int {
  (ball.count_beyond(cuts) * 100).ceil_div(max(ball.lengths.size, 1))
}

spec fn percent_gone(before: Roots, after: Roots) -> Int {
  ((before.lengths.size - after.lengths.size) * 100).ceil_div(max(before.lengths.size, 1))
}

// Cuts the roots, and each living stump becomes a fresh tip that has forgotten how to circle.
pub fn trim(edit ball: Roots, cuts: Set<Id>) {
  claim every id: Id {
    ball.lengths.has(id)
      == ((old ball.lengths).has(id) and not is_beyond(old ball.lengths, id, cuts))
  }

  claim every id, length in ball.lengths {
    (old ball.lengths).get(id) is some(before) and identical(length.end, before.end)
  }

  claim roots.remembers(old ball, ball) and roots.is_as_healthy(old ball, ball)
  claim percent_gone(old ball, ball) == percent_lost(old ball, cuts)

  var stumps = List<Id>()
  for id in cuts {
    if ball.lengths.get(id) is some(length) { stumps.push(length.parent) }
  }

  ball.cut(cuts)
  for id in stumps {
    invariant percent_gone(old ball, ball) == percent_lost(old ball, cuts)

    if ball.lengths.get(id) is some(stump) and stump.is_alive() {
      ball.set_tip(id, stump_vigor, none)
    }
  }
}

pub fn trim_to_fit(edit ball: Roots, pot: Pot) {
  claim ball.fits(pot)
  claim roots.remembers(old ball, ball)
    and roots.stays_put(old ball, ball)
    and roots.is_as_healthy(old ball, ball)

  // A root inside the pot is lost only with the one that it hangs from.
  claim every id, was in old ball.lengths {
    ball.lengths.has(id)
      == (pot.contains(was.end) and (was.parent == roots.stem or ball.lengths.has(was.parent)))
  }

  claim percent_gone(old ball, ball) == percent_lost(old ball, outside(old ball, pot))

  trim(edit ball, outside(ball, pot))
}

// The ball has just the lengths that it had, with the same parents, pasts and health.
spec fn is_only_rearranged(before: Roots, after: Roots) -> Bool {
  roots.remembers(before, after)
    and roots.is_as_healthy(before, after)
    and roots.loses_none(before, after)
    and roots.loses_none(after, before)
}

spec fn moves_only_beyond(before: Roots, after: Roots, held: Set<Id>) -> Bool {
  every id, length in after.lengths {
    is_beyond(before.lengths, id, held)
      or (before.lengths.get(id) is some(was) and identical(length.end, was.end))
  }
}

// Draws each held length along by `pull`, which stops it circling. No length stretches, so whatever
// is beyond a held one trails after it like a chain.
pub fn tease(edit ball: Roots, held: Set<Id>, pot_number: Int, pull: fn(Point) -> Point) {
  claim is_only_rearranged(old ball, ball)
  claim moves_only_beyond(old ball, ball, held)
  claim every id, length in ball.lengths {
    length.circles == (if held.has(id) { none } else { (old ball.lengths)[id].circles })
  }

  // Where each length that has been moved used to end.
  var moved = Map<Id, Point>()
  ids = ball.ids()
  for done, id in ids {
    invariant is_only_rearranged(old ball, ball)
    invariant moves_only_beyond(old ball, ball, held)
    invariant every other, _ in moved { is_beyond(old ball.lengths, other, held) }
    invariant every other, seen in ball.lengths {
      seen.circles
        == (if held.has(other) and ids[..done].has(other) {
          none
        } else {
          (old ball.lengths)[other].circles
        })
    }

    length = copy ball.lengths.get(id) else continue
    if not held.has(id) and not moved.has(length.parent) { continue }
    start = ball.start_of(length)
    span = (length.end - (moved.get(length.parent) else start)).length()
    give = if not held.has(id) {
      0.0
    } else if length.pot_number < pot_number {
      woody_give
    } else {
      1.0
    }

    end = swing(start, length.end + pull(length.end) * give, span)
    if end != length.end { moved[id] = length.end }
    ball.bend(id, end)
    if held.has(id) { ball.set_tip(id, length.vigor, none) }
  }
}

// The end of a length that points at `target`. If that's above the stem, it's folded down again.
// The span is rounded more coarsely than the end, so each pull undoes the last one's rounding.
fn swing(start: Point, target: Point, span: F64) -> Point {
  end = start + (target - start).with_length(span.round_to(2))
  y = if end.y < 0.0 { 2.0 * start.y - end.y } else { end.y }
  Point { x: end.x.round_to(3), y: y.round_to(3), z: end.z.round_to(3) }
}

// Works the circling roots loose all round the ball, and lets them hang.
pub fn loosen(edit ball: Roots, pot_number: Int) {
  claim is_only_rearranged(old ball, ball)
  claim every _, length in ball.lengths { length.circles is none }

  held = select(ball, length => length.circles is not none)
  for _ in 0..6 {
    tease(edit ball, held, pot_number, end => Point { ..end, y: 0.0 }.with_length(1.3) + down * 2.4)
  }
}
