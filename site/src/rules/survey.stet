// What can be read from a root ball once it's out of its pot.
import ./pot { Pot }
import ./roots { Length, Roots }

// Apart from `rotten`, these count living lengths. The thirds are those of the pot's depth, and
// `hanging` roots have been teased down past its floor. Left and right are as the plant stood on
// the sill.
pub data Survey {
  millimeters: F64 = 0.0,
  living: Int = 0,
  rotten: Int = 0,
  circling: Int = 0,
  grown_here: Int = 0,
  top: Int = 0,
  middle: Int = 0,
  bottom: Int = 0,
  hanging: Int = 0,
  left: Int = 0,
}

spec fn living_where(ball: Roots, is_counted: pure fn(Length) -> Bool) -> Int {
  ball.lengths.values().count(length => length.is_alive() and is_counted(length))
}

spec fn thirds(ball: Roots, depth: F64) -> (Int, Int, Int) {
  (
    living_where(ball, length => length.end.y < depth / 3.0),
    living_where(ball, length => depth / 3.0 <= length.end.y <= depth * 2.0 / 3.0),
    living_where(ball, length => depth * 2.0 / 3.0 < length.end.y <= depth),
  )
}

// `pot_number` is the number of `pot` among those that the plant has lived in.
pub fn of(ball: Roots, pot: Pot, pot_number: Int) -> Survey {
  claim result.living == living_where(ball, _ => true)
  claim result.grown_here == living_where(ball, length => length.pot_number == pot_number)
  claim (result.top, result.middle, result.bottom) == thirds(ball, pot.depth())
  claim result.hanging == living_where(ball, length => length.end.y > pot.depth())
  claim result.left == living_where(ball, length => length.end.x < 0.0)
  claim result.circling == living_where(ball, length => length.circles is not none)
  claim result.living + result.rotten == ball.lengths.size

  depth = pot.depth()
  var found = Survey {}
  for _, length in ball.lengths {
    if not length.is_alive() {
      found.rotten += 1
      continue
    }

    found.living += 1
    found.millimeters += (length.end - ball.start_of(length)).length()
    if length.circles is not none { found.circling += 1 }
    if length.pot_number == pot_number { found.grown_here += 1 }
    if length.end.y < depth / 3.0 { found.top += 1 }
    if depth / 3.0 <= length.end.y <= depth * 2.0 / 3.0 { found.middle += 1 }
    if depth * 2.0 / 3.0 < length.end.y <= depth { found.bottom += 1 }
    if length.end.y > depth { found.hanging += 1 }
    if length.end.x < 0.0 { found.left += 1 }
  }

  found
}

// Rounds up, so that only none at all shows as 0%.
fn percent(part: Int, whole: Int) -> Int {
  claim if whole > 0 { (result - 1) * whole < part * 100 <= result * whole }

  (part * 100).ceil_div(max(whole, 1))
}

fn Survey.is_under_a_tenth(self, lengths: Int) -> Bool { lengths * 10 < @living }

pub fn Survey.circling_percent(self) -> Int { percent(@circling, @living) }
pub fn Survey.rotten_percent(self) -> Int { percent(@rotten, @living + @rotten) }
pub fn Survey.room_percent(self, pot: Pot) -> Int { (@living + @rotten) * 100 / pot.girth.room }

fn Survey.has_rot(self) -> Bool { @rotten_percent() >= 3 }

// Whether the verdict would have Rot. It's asked every day, so it takes no more of a survey than
// that needs.
pub fn has_rot(ball: Roots) -> Bool {
  living = ball.living_count()
  Survey { living, rotten: ball.lengths.size - living }.has_rot()
}

pub table Finding | title: Str          | cause: Str {
  bare            | "Hardly any roots." | "Keep it just damp, and it will make more."
  bound           | "Pot-bound."        | "There's no room left for new roots."
  rotting         | "Rot."              | "The gray roots drowned in mix that had no air."
  not_rooted_in   | "Not rooted in."    | "The roots still have the shape of an earlier pot."
  sparse          | "Sparse."           | "The roots have reached only a little of this pot."
  shallow         | "Shallow."          | "Few roots are near the bottom. New or trimmed ones need time, and none go down into dust or mud."
  deep            | "Deep."             | "Most roots are near the bottom, where the damp lasts longest."
  leaning_left    | "Lopsided."         | "The roots found more to like on the left."
  leaning_right   | "Lopsided."         | "The roots found more to like on the right."
  even            | "Well spread."      | "The roots found damp and air all through the pot."
}

// When each finding applies, in the words of README.md.
spec fn applies(finding: Finding, found: Survey, room: Int) -> Bool {
  (living, all) = (found.living, found.living + found.rotten)
  has_rot = found.rotten * 100 > all * 2
  is_rooted_in = found.grown_here * 10 >= living
  has_shape = living >= 60 and is_rooted_in and living * 4 >= room
  thinnest_third = min(found.top, min(found.middle, found.bottom))
  match finding {
    :bound => all * 100 >= room * 97
    :rotting => has_rot
    :bare => living < 60
    :not_rooted_in => living >= 60 and not is_rooted_in
    :sparse => living >= 60 and is_rooted_in and living * 4 < room
    :even => has_shape and has_no_habit(found) and not has_rot and thinnest_third * 10 >= living
    else => has_shape and is_habit(finding, found)
  }
}

spec fn is_habit(finding: Finding, found: Survey) -> Bool {
  (living, low) = (found.living, found.bottom + found.hanging)
  match finding {
    :shallow => found.top * 100 > living * 58 or low * 10 < living
    :deep => low * 100 > living * 52
    :leaning_left => found.left * 100 > living * 68
    :leaning_right => (living - found.left) * 100 > living * 68
    else => false
  }
}

spec fn has_no_habit(found: Survey) -> Bool {
  not (is_habit(:shallow, found)
    or is_habit(:deep, found)
    or is_habit(:leaning_left, found)
    or is_habit(:leaning_right, found))
}

pub fn Survey.findings(self, pot: Pot) -> List<Finding> {
  claim if @living >= 0 and @rotten >= 0 {
    every finding: Finding {
      result.has(finding) == applies(finding, self, pot.girth.room)
    }
  }

  var found = List<Finding>()
  if pot.is_filled_by(@living + @rotten) { found.push(:bound) }
  if @has_rot() { found.push(:rotting) }
  if @living < 60 { return found + [:bare] }
  if @is_under_a_tenth(@grown_here) { return found + [:not_rooted_in] }
  if @living * 4 < pot.girth.room { return found + [:sparse] }

  var habits = @habits()
  has_thin_third = @is_under_a_tenth(min(@top, min(@middle, @bottom)))
  if habits.is_empty() and not has_thin_third and not found.has(:rotting) { habits.push(:even) }
  found + habits
}

fn Survey.habits(self) -> List<Finding> {
  require @living > 0
  claim every finding: Finding { result.has(finding) == is_habit(finding, self) }
  claim result.is_empty() == has_no_habit(self)

  low = @bottom + @hanging
  var found = List<Finding>()
  if percent(@top, @living) > 58 or @is_under_a_tenth(low) { found.push(:shallow) }
  if percent(low, @living) > 52 { found.push(:deep) }
  if percent(@left, @living) > 68 { found.push(:leaning_left) }
  if percent(@living - @left, @living) > 68 { found.push(:leaning_right) }
  prove found.has(:shallow) == is_habit(:shallow, self)
  prove found.has(:deep) == is_habit(:deep, self)
  prove found.has(:leaning_left) == is_habit(:leaning_left, self)
  prove found.has(:leaning_right) == is_habit(:leaning_right, self)
  found
}

pub proof fn a_well_spread_ball_reaches_all_through_its_pot(
  ball: Roots,
  pot: Pot,
  pot_number: Int,
) {
  spec is_praised = of(ball, pot, pot_number).findings(pot).has(:even)
  spec living = living_where(ball, _ => true)
  spec by_depth = thirds(ball, pot.depth())
  claim if is_praised { living * 4 >= pot.girth.room }
  claim if is_praised { min(by_depth.0, min(by_depth.1, by_depth.2)) * 10 >= living }
}

// The other findings blame or praise the present pot, and how it has been watered.
pub proof fn only_a_ball_that_has_rooted_in_is_judged(ball: Roots, pot: Pot, pot_number: Int) {
  spec grown_here = living_where(ball, length => length.pot_number == pot_number)
  claim if grown_here * 10 < living_where(ball, _ => true) {
    every finding in of(ball, pot, pot_number).findings(pot) {
      finding is :bound | :rotting | :bare | :not_rooted_in
    }
  }
}
