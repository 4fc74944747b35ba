// A day in the life of the roots: which tips grow, where new ones start, and what rots.
import random { Rng }
import ./grid { cell_count }
import ./point { Point, down }
import ./pot { Pot }
import ./roots { Id, Length, Roots, stem }
import ./steering { Surroundings, Way }

// A length that's been without air for this many days may rot.
pub const days_to_suffocate = 4
const days_to_decay = 45

// `pot_number` is the number of the pot that the plant is in now, and `tips` is how many growing
// tips its leaves can feed.
pub data Day { number: Int, pot_number: Int, tips: Int }

// How many living lengths are in each cell.
pub fn census(ball: Roots, pot: Pot) -> List<Size> {
  var crowds = List<Size>.filled(cell_count, 0)
  for _, length in ball.lengths {
    if length.is_alive() { crowds[pot.cell_at(length.end)] += 1 }
  }

  crowds
}

// The old lengths are all as they were, and each new one is marked with the day and the pot.
spec fn has_only_grown(before: Roots, after: Roots, day: Day) -> Bool {
  roots.remembers(before, after)
    and roots.stays_put(before, after)
    and roots.loses_none(before, after)
    and roots.is_as_healthy(before, after)
    and roots.marks_new_lengths(before, after, day.number, day.pot_number)
}

// No new length ends in a stone or a chip, however it chose its way.
pub spec fn avoids_grains(before: Roots, after: Roots, pot: Pot) -> Bool {
  every id, length in after.lengths {
    before.lengths.has(id) or not steering.is_in_a_grain(pot, length.end)
  }
}

pub fn grow(edit ball: Roots, around: Surroundings, day: Day, edit rng: Rng) {
  claim if old ball.fits(around.pot) { ball.fits(around.pot) }
  claim has_only_grown(old ball, ball, day)
  claim avoids_grains(old ball, ball, around.pot)
  claim ball.lengths.size <= max(old ball.lengths.size, around.pot.girth.room)

  // A root grows in only these two ways, and each is told what's really around it.
  claim never uses Roots.sprout except [advance, branch]
  claim before advance(around: sensed) { identical(sensed, around) }
  claim before branch(around: sensed) { identical(sensed, around) }

  var tips = ball.tips()
  for _ in 0..min(day.tips - tips.size, 7) { branch(edit ball, around, day, edit rng) }
  for _ in 0..2 {
    tips = ball.tips()
    rng.shuffle(edit tips)
    for id in tips[..day.tips.clamp(0, tips.size)] {
      if ball.lengths.size < around.pot.girth.room { advance(edit ball, id, around, day, edit rng) }
    }
  }
}

// The length ends where the best way does, of those that were felt from its start.
spec fn took_best_way(ball: Roots, length: Length, around: Surroundings) -> Bool {
  any steering.best_way(ways, comfort) returned some(best) {
    identical(best.end, length.end)
      and comfort == around.comfort
      and were_felt(ways, ball.start_of(length), around)
  }
}

spec fn were_felt(ways: [Way], from: Point, around: Surroundings) -> Bool {
  (any Surroundings.open_ways(sensed, tip) returned felt {
    identical((sensed, tip), (around, from)) and identical(felt, ways)
  })
    or (any Surroundings.circling_ways(sensed, tip) returned felt {
      identical((sensed, tip), (around, from)) and identical(felt, ways)
    })
}

spec fn was_given_a_way() -> Bool { steering.best_way returned some(_) }

// A tip in a poor place hardly moves, and in the end gives up.
fn advance(edit ball: Roots, id: Id, around: Surroundings, day: Day, edit rng: Rng) {
  claim if old ball.fits(around.pot) { ball.fits(around.pot) }
  claim has_only_grown(old ball, ball, day)
  claim avoids_grains(old ball, ball, around.pot)
  claim every new, length in ball.lengths {
    (old ball.lengths).has(new) or (length.parent == id and took_best_way(ball, length, around))
  }

  claim every new, length in ball.lengths {
    (old ball.lengths).has(new)
      or (Surroundings.circling_ways called) == (length.circles is not none)
  }

  claim ball.lengths.size <= old ball.lengths.size + 1
  claim if (old ball.lengths).get(id) is some(tip) and tip.is_alive() {
    ball.lengths.size == old ball.lengths.size + (if was_given_a_way() { 1 } else { 0 })
  }

  tip = ball.lengths.get(id) else return
  if rng.below(650) >= around.comfort_at(tip.end) {
    ball.set_tip(id, tip.vigor * 9 / 10, tip.circles)
    return
  }

  heading = (tip.end - ball.start_of(tip)).with_length(1.0)
  circles = wall_to_follow(tip, heading, around.pot, day, edit rng)
  ways = if circles is none {
    around.open_ways(tip.end, heading, edit rng)
  } else {
    around.circling_ways(tip.end, heading, edit rng)
  }

  ball.set_tip(id, 0, tip.circles)
  way = steering.best_way(ways, around.comfort) else return
  ball.sprout(Length {
    parent: id,
    end: way.end,
    born: day.number,
    pot_number: day.pot_number,
    vigor: tip.vigor - 1,
    circles,
  })
}

// A tip starts circling when it meets the wall, and seldom loses the habit, even in a wider pot.
fn wall_to_follow(tip: Length, heading: Point, pot: Pot, day: Day, edit rng: Rng) -> Int? {
  if steering.meets_wall(pot, tip.end, heading) { return day.pot_number }
  if rng.chance(0.025) { none } else { tip.circles }
}

// Starts a new root, from the stem while the plant is young and otherwise from a comfortable place.
// Most are short feeders, and a few are explorers.
fn branch(edit ball: Roots, around: Surroundings, day: Day, edit rng: Rng) {
  claim if old ball.fits(around.pot) { ball.fits(around.pot) }
  claim has_only_grown(old ball, ball, day)
  claim avoids_grains(old ball, ball, around.pot)
  claim every new, length in ball.lengths {
    (old ball.lengths).has(new) or took_best_way(ball, length, around)
  }

  claim never uses Surroundings.circling_ways
  claim ball.lengths.size == old ball.lengths.size + (if was_given_a_way() { 1 } else { 0 })
  claim ball.lengths.size <= max(old ball.lengths.size, around.pot.girth.room)

  if ball.lengths.size >= around.pot.girth.room { return }
  main_roots = ball.lengths.count((_, length) => length.parent == stem and length.is_alive())
  is_main = main_roots < 7 + 2 * day.pot_number
  parent = if is_main { stem } else { branching_place(ball, around, edit rng) else return }
  from = ball.lengths.get(parent) else Length { parent: stem, end: Point {} }
  heading =
    (steering.any_direction(edit rng) + down * (if is_main { 0.7 } else { 0.1 })).with_length(1.0)
  way = steering.best_way(around.open_ways(from.end, heading, edit rng), around.comfort) else return
  vigor = if is_main or rng.chance(0.2) { 45 + rng.below(70) } else { 3 + rng.below(7) }
  circles = if rng.chance(0.6) { from.circles } else { none }
  ball.sprout(Length {
    parent,
    end: way.end,
    born: day.number,
    pot_number: day.pot_number,
    vigor,
    circles,
  })
}

// The best of a few places that are picked at random.
fn branching_place(ball: Roots, around: Surroundings, edit rng: Rng) -> Id? {
  claim if result is some(id) { ball.lengths.get(id) is some(length) and length.is_alive() }

  var best: Id? = none, best_score = 0
  for id in rng.sample(ball.lengths.keys(), min(5, ball.lengths.size)) {
    length = ball.lengths.get(id) else continue
    crowd = around.crowds[around.pot.cell_at(length.end)]
    score = around.comfort_at(length.end) * 20 / (20 + crowd)
    if length.is_alive() and score > max(best_score, 40) { (best, best_score) = (id, score) }
  }

  best
}

// Each length that has fallen away was long dead, or hung from one that has fallen.
pub spec fn has_shed_the_long_dead(before: Roots, after: Roots, today: Int) -> Bool {
  every id, was in before.lengths {
    after.lengths.has(id)
      == (not is_long_dead(was, today) and (was.parent == stem or after.lengths.has(was.parent)))
  }
}

spec fn is_long_dead(length: Length, today: Int) -> Bool {
  length.rotted_on is some(day) and today - day > days_to_decay
}

pub spec fn keeps_the_living(before: Roots, after: Roots) -> Bool {
  every id, was in before.lengths {
    if was.is_alive() { after.lengths.has(id) }
  }
}

// A length that has changed was alive until today, and has long been without air or has a dead
// parent.
pub spec fn rots_only_without_air(
  before: Roots,
  after: Roots,
  pot: Pot,
  airless_days: [Int],
  today: Int,
) -> Bool {
  require airless_days.size == cell_count

  every id, length in after.lengths {
    if before.lengths.get(id) is some(was) and length.rotted_on != was.rotted_on {
      was.is_alive()
        and length.rotted_on == some(today)
        and (airless_days[pot.cell_at(was.end)] >= days_to_suffocate
          or (after.lengths.get(was.parent) is some(parent) and not parent.is_alive()))
    }
  }
}

// Young roots rot first, since old ones are woody. In time, what has rotted falls away.
pub fn decay(edit ball: Roots, pot: Pot, airless_days: [Int], today: Int, edit rng: Rng) {
  require airless_days.size == cell_count
  claim if old ball.fits(pot) { ball.fits(pot) }
  claim roots.remembers(old ball, ball) and roots.stays_put(old ball, ball)
  claim every id, _ in ball.lengths { (old ball.lengths).has(id) }
  claim has_shed_the_long_dead(old ball, ball, today)
  claim keeps_the_living(old ball, ball)
  claim rots_only_without_air(old ball, ball, pot, airless_days, today)

  is_any_airless = airless_days.any(days => days >= days_to_suffocate)
  var rotting = Set<Id>(), decayed = Set<Id>()
  for id, length in ball.lengths {
    invariant every other, seen in ball.lengths {
      decayed.has(other) == (not _rest.has(other) and is_long_dead(seen, today))
    }

    invariant every other, seen in ball.lengths {
      if rotting.has(other) { airless_days[pot.cell_at(seen.end)] >= days_to_suffocate }
    }

    if length.rotted_on is some(day) {
      if today - day > days_to_decay { decayed.add(id) }
    } else if is_any_airless and airless_days[pot.cell_at(length.end)] >= days_to_suffocate {
      if rng.chance(if today - length.born < 60 { 0.02 } else { 0.008 }) { rotting.add(id) }
    }
  }

  if not decayed.is_empty() { ball.cut(decayed) }
  prove has_shed_the_long_dead(old ball, ball, today) and keeps_the_living(old ball, ball)
  if not rotting.is_empty() { ball.rot(rotting, today) }
}
