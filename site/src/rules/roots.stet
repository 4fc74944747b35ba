// A plant's roots, as a tree of short lengths. A length starts where its parent ends, so the tree
// can have no gaps in it as long as every parent is there.
import json { Json }
import ./pair { Pair }
import ./point { Point }
import ./pot { Pot }

pub type Id = Int

// The parent of a length that grows straight from the stem.
pub const stem: Id = 0

pub data Length {
  parent: Id,
  end: Point,
  // The plant's age in days when this grew, and the number of the pot that it grew in.
  born: Int = 0,
  pot_number: Int = 0,
  // How many more lengths a tip will add. It's 0 for anything but a growing tip.
  vigor: Int = 0,
  // The number of the pot whose wall this is going round, if it's circling.
  circles: Int? = none,
  rotted_on: Int? = none,
}

// A sill may have tens of thousands of these to save, so their fields go by one letter.
pub Length is Json {
  parent as "p"
  end as "e"
  born as "b"
  pot_number as "h"
  vigor as "v"
  circles as "c"
  rotted_on as "r"
}

pub fn Length.is_alive(self) -> Bool { @rotted_on is none }

pub type Roots { pub readonly lengths: Map<Id, Length> = Map(), next_id: Id = 1 }
  claim @next_id > stem
  claim every id, length in @lengths { stem <= length.parent < id < @next_id }
  // Nothing floats free, and nothing lives beyond a length that has rotted.
  claim every _, length in @lengths { length.parent == stem or @lengths.has(length.parent) }
  claim every _, length in @lengths {
    if length.is_alive() { can_bear(@lengths, length.parent) }
  }
  // Nothing rewrites a length's past. Only bending moves one, and only cutting removes one.
  claim every method { remembers(old self, self) }
  claim every method except [bend] { stays_put(old self, self) }
  claim every method except [cut] { loses_none(old self, self) }

pub Roots is Json

// Each length that's left has the parent that it had, and still says when and in which pot it grew.
// No id has been used again.
pub spec fn remembers(before: Roots, after: Roots) -> Bool {
  after.next_id >= before.next_id
    and (every id, length in after.lengths {
      id >= before.next_id
        or (before.lengths.get(id) is some(was)
          and (length.parent, length.born, length.pot_number)
            == (was.parent, was.born, was.pot_number))
    })
}

pub spec fn stays_put(before: Roots, after: Roots) -> Bool {
  every id, length in after.lengths {
    if before.lengths.get(id) is some(was) { identical(length.end, was.end) }
  }
}

pub spec fn loses_none(before: Roots, after: Roots) -> Bool {
  every id, _ in before.lengths { after.lengths.has(id) }
}

// No length has died, or come back to life.
pub spec fn is_as_healthy(before: Roots, after: Roots) -> Bool {
  every id, length in after.lengths {
    if before.lengths.get(id) is some(was) { length.rotted_on == was.rotted_on }
  }
}

// Each length that's been added is alive, and is marked with this day and this pot.
pub spec fn marks_new_lengths(before: Roots, after: Roots, day: Int, pot_number: Int) -> Bool {
  every id, length in after.lengths {
    before.lengths.has(id)
      or (length.born == day and length.pot_number == pot_number and length.is_alive())
  }
}

fn can_bear(lengths: Map<Id, Length>, id: Id) -> Bool {
  id == stem or (lengths.get(id) is some(length) and length.is_alive())
}

// Whether the way from this length to the stem goes through nothing but living root.
spec fn reaches_stem(lengths: Map<Id, Length>, id: Id) -> Bool {
  decreases id

  if id == stem { return true }
  length = lengths.get(id) else return false
  length.is_alive() and stem <= length.parent < id and reaches_stem(lengths, length.parent)
}

pub proof fn every_living_root_reaches_the_stem(roots: Roots, id: Id) {
  claim if roots.lengths.get(id) is some(length) and length.is_alive() {
    reaches_stem(roots.lengths, id)
  }

  decreases id

  if roots.lengths.get(id) is some(length) {
    every_living_root_reaches_the_stem(roots, length.parent)
  }
}

// Whether this length is one of `marks`, or the way from it to the stem goes through one.
pub spec fn is_beyond(lengths: Map<Id, Length>, id: Id, marks: Set<Id>) -> Bool {
  decreases id

  length = lengths.get(id) else return false
  marks.has(id) or (stem < length.parent < id and is_beyond(lengths, length.parent, marks))
}

spec fn are_all_rotten(lengths: Map<Id, Length>, marks: Set<Id>) -> Bool {
  every id, length in lengths {
    if marks.has(id) { not length.is_alive() }
  }
}

proof fn nothing_lives_beyond_rot(roots: Roots, id: Id, marks: Set<Id>) {
  claim if are_all_rotten(roots.lengths, marks)
      and roots.lengths.get(id) is some(length)
      and length.is_alive() {
    not is_beyond(roots.lengths, id, marks)
  }

  decreases id

  if roots.lengths.get(id) is some(length) { nothing_lives_beyond_rot(roots, length.parent, marks) }
}

pub fn Roots.new() -> Roots {
  claim result.lengths.is_empty()

  Roots {}
}

// The ids in the order that they grew, so each comes after its parent.
pub fn Roots.ids(self) -> List<Id> {
  claim every id: Id { result.has(id) == @lengths.has(id) }

  @lengths.keys().sorted()
}

pub fn Roots.start_of(self, length: Length) -> Point {
  @lengths.get(length.parent)?.end else Point {}
}

// Adds a length, unless its parent is missing or has rotted.
pub fn Roots.sprout(edit self, length: Length) {
  claim every id, kept in old @lengths { identical(@lengths.get(id), some(kept)) }
  claim every id, found in @lengths { (old @lengths).has(id) or identical(found, length) }
  claim @lengths.size
    == old @lengths.size + (if can_bear(old @lengths, length.parent) { 1 } else { 0 })

  if not can_bear(@lengths, length.parent) { return }
  @lengths[@next_id] = length
  @next_id += 1
}

// The marked lengths and all that's beyond them.
pub fn Roots.beyond(self, marks: Set<Id>) -> Set<Id> {
  claim every id: Id { result.has(id) == is_beyond(@lengths, id, marks) }

  var found = Set<Id>()
  for id in 1..@next_id {
    invariant every other: Id {
      found.has(other) == (other < id and is_beyond(@lengths, other, marks))
    }

    length = @lengths.get(id) else continue
    if marks.has(id) or found.has(length.parent) { found.add(id) }
  }

  found
}

pub fn Roots.count_beyond(self, marks: Set<Id>) -> Int {
  found = @beyond(marks)
  @lengths.count((id, _) => found.has(id))
}

// Cutting removes everything beyond the cuts, and changes nothing else.
pub fn Roots.cut(edit self, cuts: Set<Id>) {
  claim every id: Id {
    if is_beyond(old @lengths, id, cuts) {
      not @lengths.has(id)
    } else {
      identical(@lengths.get(id), (old @lengths).get(id))
    }
  }

  claim @lengths.size == old @lengths.size - (old self).count_beyond(cuts)

  // So a length stays just if it wasn't cut itself, and still has something to hang from.
  claim every id, was in old @lengths {
    @lengths.has(id) == (not cuts.has(id) and (was.parent == stem or @lengths.has(was.parent)))
  }

  // Cutting out rot never costs a living root.
  claim if are_all_rotten(old @lengths, cuts) {
    every id, was in old @lengths {
      if was.is_alive() { @lengths.has(id) }
    }
  }

  prove every id, was in @lengths {
    if are_all_rotten(@lengths, cuts) and was.is_alive() { not is_beyond(@lengths, id, cuts) }
  } by {
    nothing_lives_beyond_rot(self, id, cuts)
  }

  severed = @beyond(cuts)
  @lengths.retain((id, _) => not severed.has(id))
}

// Each length is in just one of the halves, as it was, and neither has any other.
pub spec fn is_shared_out(whole: Roots, halves: Pair<Roots>) -> Bool {
  every id: Id {
    (kept, given) = (halves.old_plant.lengths.get(id), halves.new_plant.lengths.get(id))
    (identical(kept, whole.lengths.get(id)) and given is none)
      or (identical(given, whole.lengths.get(id)) and kept is none)
  }
}

// The new plant gets the main roots that are in `given`, with all that's beyond them.
pub fn Roots.split(self, given: Set<Id>) -> Pair<Roots> {
  proved require every id, length in @lengths {
    if given.has(id) { length.parent == stem }
  }

  claim is_shared_out(self, result)
  claim every id: Id {
    result.new_plant.lengths.has(id) == is_beyond(@lengths, id, given)
  }

  leaving = @beyond(given)
  Pair {
    old_plant: Roots { ..self, lengths: @lengths.filter((id, _) => not leaving.has(id)) },
    new_plant: Roots { ..self, lengths: @lengths.filter((id, _) => leaving.has(id)) },
  }
}

// The main root that a length is part of, which is known by the length that leaves the stem.
pub spec fn main_of(lengths: Map<Id, Length>, id: Id) -> Id {
  decreases id

  length = lengths.get(id) else return id
  if stem < length.parent < id { main_of(lengths, length.parent) } else { id }
}

pub fn Roots.mains(self) -> Map<Id, Id> {
  claim every id, _ in @lengths { result.get(id) == some(main_of(@lengths, id)) }

  var found = Map<Id, Id>()
  for id in 1..@next_id {
    invariant every other, _ in @lengths {
      if other < id { found.get(other) == some(main_of(@lengths, other)) }
    }

    length = @lengths.get(id) else continue
    found[id] = if length.parent == stem { id } else { found[length.parent] }
  }

  found
}

// Rot kills everything beyond it too, but leaves it in place.
pub fn Roots.rot(edit self, marks: Set<Id>, day: Int) {
  claim every id, _ in old @lengths { @lengths.has(id) }
  claim every id, length in @lengths {
    (old @lengths).get(id) is some(before)
      and identical(length.end, before.end)
      and length.is_alive() == (before.is_alive() and not is_beyond(old @lengths, id, marks))
  }

  claim every id, length in @lengths {
    (old @lengths).get(id) is some(before)
      and length.rotted_on
        == (if before.is_alive() and not length.is_alive() { some(day) } else { before.rotted_on })
  }

  doomed = @beyond(marks)
  for id, edit length in @lengths {
    if doomed.has(id) and length.is_alive() {
      length.rotted_on = day
      length.vigor = 0
    }
  }
}

// Sets how a length will grow on, which doesn't affect how it's joined.
pub fn Roots.set_tip(edit self, id: Id, vigor: Int, circles: Int?) {
  if edit @lengths.get(id) is some(length) {
    length.vigor = vigor
    length.circles = circles
  }
}

// Moves the end of a length. Whatever grows from there starts at the new place.
pub fn Roots.bend(edit self, id: Id, end: Point) {
  if edit @lengths.get(id) is some(length) { length.end = end }
}

pub fn Roots.living_count(self) -> Int { @lengths.count((_, length) => length.is_alive()) }

pub fn Roots.tips(self) -> List<Id> {
  var found = List<Id>()
  for id, length in @lengths {
    if length.vigor > 0 { found.push(id) }
  }

  found
}

pub fn Roots.fits(self, pot: Pot) -> Bool { @lengths.all((_, length) => pot.contains(length.end)) }
