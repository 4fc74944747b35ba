// How a root tip decides where to go next. It feels a few ways forward, and takes the best that's
// open.
import math { tau }
import random { Rng }
import ./bed { Climate }
import ./grid
import ./point { Point, down }
import ./pot { Pot }

// A tip senses the mix this many strides ahead.
const feeler = 2.5

// Damp beyond this is no more attractive, and neither is air beyond the plant's own comfort.
const enough_damp = 900

pub type Comfort = Int where 1 <= it <= 1000

// All that a tip can sense. `crowds` counts the living roots in each cell.
pub data Surroundings { pot: Pot, climate: List<Climate>, crowds: List<Size>, comfort: Comfort }

// `habit` stands for the tip's own leanings: to go straight on, to go down and outward, and to
// wander.
pub data Way { end: Point, is_open: Bool, climate: Climate, crowd: Size, habit: i16 }

// From 0 to 900. A place has to be both damp and airy to score.
fn comfort_of(climate: Climate, comfort: Comfort) -> Int {
  claim 0 <= result <= enough_damp
  claim if climate.damp <= 0 or climate.air <= 0 { result == 0 }

  climate.damp.clamp(0, enough_damp) * climate.air.clamp(0, comfort) / comfort
}

fn appeal(way: Way, comfort: Comfort) -> Int {
  comfort_of(way.climate, comfort) - 2 * way.crowd + way.habit
}

// More damp, more air or fewer roots never make a way less appealing.
pub proof fn tips_seek_damp_and_air(worse: Way, better: Way, comfort: Comfort) {
  require better.climate.damp >= worse.climate.damp and better.climate.air >= worse.climate.air
  require better.crowd <= worse.crowd and better.habit == worse.habit
  claim appeal(better, comfort) >= appeal(worse, comfort)
}

// Nor are they ignored. Until there's enough of each, a tip likes more damp and more air.
pub proof fn tips_notice_damp_and_air(worse: Way, better: Way, comfort: Comfort) {
  require better.crowd == worse.crowd and better.habit == worse.habit

  spec (less, more) = (worse.climate, better.climate)
  spec is_preferred = appeal(better, comfort) > appeal(worse, comfort)
  claim if more.air >= comfort and 0 <= less.damp < more.damp <= enough_damp { is_preferred }
  claim if more.damp >= enough_damp and 0 <= less.air and less.air + 2 <= more.air <= comfort {
    is_preferred
  }
}

pub fn best_way(ways: [Way], comfort: Comfort) -> Way? {
  claim (result is none) == (every way in ways { not way.is_open })
  claim if result is some(best) {
    best.is_open
      and (any way in ways { identical(way, best) })
      and (every way in ways {
        not way.is_open or appeal(way, comfort) <= appeal(best, comfort)
      })
  }

  ways.filter(way => way.is_open).max_by(way => appeal(way, comfort))
}

// Whether a tip would run into the side of the pot if it went straight on.
pub fn meets_wall(pot: Pot, tip: Point, heading: Point) -> Bool {
  ahead = tip + heading * pot.girth.stride
  ahead.radius() > pot.radius_at(ahead.y) - 0.5
}

pub fn Surroundings.comfort_at(self, place: Point) -> Int {
  comfort_of(@climate[@pot.cell_at(place)], @comfort)
}

// A way is judged by the mix that lies further along it, and is open if there's room at its end.
spec fn is_truly_felt(around: Surroundings, tip: Point, way: Way) -> Bool {
  cell = around.pot.cell_at(tip + (way.end - tip) * feeler)
  around.climate.get(cell) == some(way.climate)
    and around.crowds.get(cell) == some(way.crowd)
    and way.is_open == (around.pot.contains(way.end) and not is_in_a_grain(around.pot, way.end))
}

fn Surroundings.way(self, tip: Point, to: Point, habit: F64) -> Way {
  end = to.rounded()
  cell = @pot.cell_at(tip + (end - tip) * feeler)
  Way {
    end,
    is_open: @pot.contains(end) and not is_in_a_grain(@pot, end),
    climate: @climate[cell],
    crowd: @crowds[cell],
    habit: i16(habit.to_int_clamped(-1000, 1000)),
  }
}

// The ways that fan out ahead of a tip in the open. On the floor, they spread toward the wall.
pub fn Surroundings.open_ways(self, tip: Point, heading: Point, edit rng: Rng) -> List<Way> {
  claim result.size > 1
  claim every way in result { is_truly_felt(self, tip, way) }

  stride = @pot.girth.stride
  is_on_floor = tip.y + heading.y * stride > @pot.depth() - 1.0
  ahead = if is_on_floor {
    Point { ..heading + tip * 0.02, y: 0.0 }.with_length(1.0)
  } else {
    heading
  }

  leaning = down * 1.4 + Point { ..tip, y: 0.0 }.with_length(1.0)
  var ways = List<Way>()
  for _ in 0..8 {
    direction = (ahead + any_direction(edit rng) * 0.6).with_length(1.0)
    habit = 260.0 * direction.dot(ahead) + 40.0 * direction.dot(leaning) + 50.0 * rng.float()
    ways.push(@way(tip, tip + direction * stride, habit))
  }

  ways
}

// The ways on round the pot, each a little higher or lower. Where one is blocked, the tip also
// feels over and under whatever is in the way.
pub fn Surroundings.circling_ways(self, tip: Point, heading: Point, edit rng: Rng) -> List<Way> {
  claim result.size > 1
  claim every way in result { is_truly_felt(self, tip, way) }

  var ways = List<Way>()
  for _ in 0..4 {
    slope = (0.7 * heading.y + 0.26 * (rng.float() - 0.41)).clamp(-0.5, 0.6)
    (gap, habit) = (0.5 * rng.float(), 260.0 * rng.float())
    way = @way(tip, stride_round(@pot, tip, heading, slope, gap), habit)
    ways.push(way)
    if way.is_open { continue }
    for swerve in [-0.45, 0.45] {
      steeper = (slope + swerve).clamp(-0.8, 0.8)
      ways.push(@way(tip, stride_round(@pot, tip, heading, steeper, gap), habit - 260.0))
    }
  }

  ways
}

// Where a stride round the pot ends, if it keeps `gap` further from the wall than it has to. If the
// wall has gone, because the plant has been moved to a wider pot, it goes round where that used to
// be.
fn stride_round(pot: Pot, tip: Point, heading: Point, slope: F64, gap: F64) -> Point {
  stride = pot.girth.stride
  is_clockwise = tip.x * heading.z - tip.z * heading.x >= 0.0
  turn = (if is_clockwise { stride } else { -stride }) / max(tip.radius(), stride)
  is_at_wall = pot.radius_at(tip.y) - tip.radius() < 1.5 * stride
  depth = (tip.y + slope * stride).clamp(2.0, pot.depth() - 0.8)
  wall = pot.radius_at(depth) - 0.8 - gap
  radius = if is_at_wall { wall } else { min(tip.radius(), wall) }
  point.around(radius, tip.angle() + turn * (1.0 - slope * slope).sqrt(), depth)
}

pub fn any_direction(edit rng: Rng) -> Point {
  y = 2.0 * rng.float() - 1.0
  point.around((1.0 - y * y).sqrt(), tau * rng.float(), y)
}

// Stones and chips of bark are scattered through their layers, and are always in the same places.
pub fn is_in_a_grain(pot: Pot, place: Point) -> Bool {
  [x, y, z] = [place.x, place.y, place.z].map(mm => (mm / 3.0).floor().to_int_clamped(-999, 999))
    else panic("a point has three parts")
  scatter = (x * 7919 + y * 104_729 + z * 1_299_709 + x * y * 31 + y * z * 17).floor_mod(100)
  match pot.medium_in(grid.row_of(pot.cell_at(place))) {
    :soil => false
    :bark => scatter < 30
    :grit => scatter < 50
  }
}
