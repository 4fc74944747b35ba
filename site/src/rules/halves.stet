// A root ball that has been pulled in two, and which way each of its roots went.
import ./grooming
import ./pair { Pair, Share, Side }
import ./point { Point }
import ./pot { Pot }
import ./roots { Id, Roots, main_of, stem }

// `living` is how many living lengths each half had when they came apart, whatever is trimmed
// later.
pub type Halves { pub readonly balls: Pair<Roots>, pub readonly living: Pair<Size> }
  claim every id, _ in @balls.old_plant.lengths { not @balls.new_plant.lengths.has(id) }
  claim every method { @living == old @living }

// A quarter turn isn't exact in floating point, and would tip a length that's in line with the
// stem.
const hairline = 0.000_001

fn is_on_the_right(end: Point, turn: F64) -> Bool { end.turned(turn).x > hairline }

// More than half of this main root's lengths, living or rotten, end right of the stem.
spec fn leans_right(ball: Roots, main: Id, turn: F64) -> Bool {
  all = ball.lengths.count((id, _) => main_of(ball.lengths, id) == main)
  on_the_right = ball.lengths.count(
    (id, length) => main_of(ball.lengths, id) == main and is_on_the_right(length.end, turn)
  )

  on_the_right * 2 > all
}

// How many more of this main root's lengths among `seen` end right of the stem than don't.
spec fn lead_of(ball: Roots, main: Id, seen: [MapEntry<Id, roots.Length>], turn: F64) -> Int {
  2 * seen.count(
    it => main_of(ball.lengths, it.key) == main and is_on_the_right(it.value.end, turn)
  ) - seen.count(it => main_of(ball.lengths, it.key) == main)
}

fn mains_on_the_right(ball: Roots, turn: F64) -> Set<Id> {
  claim every id, length in ball.lengths {
    result.has(id) == (length.parent == stem and leans_right(ball, id, turn))
  }

  mains = ball.mains()
  entries = ball.lengths.entry_list()
  var leads = Map<Id, Int>()
  for done, entry in entries {
    invariant every main: Id {
      (leads.get(main) else 0) == lead_of(ball, main, entries[..done], turn)
    }

    leads.get_or_insert(mains[entry.key], 0) += if is_on_the_right(entry.value.end, turn) {
      1
    } else {
      -1
    }
  }

  var found = Set<Id>()
  for id, length in ball.lengths {
    invariant every other, seen in ball.lengths {
      found.has(other)
        == (not _rest.has(other) and seen.parent == stem and (leads.get(other) else 0) > 0)
    }

    if length.parent == stem and leads[id] > 0 { found.add(id) }
  }

  found
}

// `turn` is the angle at which the ball is seen.
pub fn Halves.new(ball: Roots, turn: F64) -> Halves {
  claim roots.is_shared_out(ball, result.balls)
  claim every id, length in ball.lengths {
    result.balls.new_plant.lengths.has(id)
      == if length.parent == stem {
        leans_right(ball, id, turn)
      } else {
        result.balls.new_plant.lengths.has(length.parent)
      }
  }

  claim every side: Side {
    result.living.of(side) == result.balls.of(side).living_count()
  }

  balls = ball.split(mains_on_the_right(ball, turn))
  living = Pair<Size> {
    old_plant: balls.old_plant.living_count(),
    new_plant: balls.new_plant.living_count(),
  }

  Halves { balls, living }
}

pub fn Halves.fewest_living(self) -> Int { min(@living.old_plant, @living.new_plant) }

// A ball with no living root has no shares.
pub fn Halves.share(self) -> Share? {
  claim match result {
    none => @living.old_plant == 0 and @living.new_plant == 0
    some(share) => share.part == @living.new_plant and share.whole - share.part == @living.old_plant
  }

  whole = @living.old_plant + @living.new_plant
  if whole == 0 { none } else { Share { part: @living.new_plant, whole } }
}

pub fn Halves.trim_to_fit(edit self, side: Side, pot: Pot) {
  claim @balls.of(side).fits(pot)
  claim every other: Side {
    other == side or identical(@balls.of(other), (old @balls).of(other))
  }

  grooming.trim_to_fit(edit @balls.of(side), pot)
}
