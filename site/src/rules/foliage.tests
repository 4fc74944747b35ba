const healthy = Supply {
  quenched: 100,
  is_suffocating: false,
  has_rot: false,
  is_pot_bound: false,
  living_roots: 900,
}

// What the roots tell the leaves, and for how many days.
data Spell {
  quenched: Percent,
  is_suffocating: Bool,
  has_rot: Bool,
  is_pot_bound: Bool,
  days: Days,
}

type Days = Int where 1 <= it <= 20

fn without_warnings(foliage: Foliage) -> Foliage {
  Foliage { ..foliage, leaves: foliage.leaves.map(leaf => Leaf { ..leaf, warning: 0 }) }
}

test "a warning of rot costs no leaf and no growth, and doesn't hasten any other harm" (
  kind: Species,
  spells: List<Spell>,
) {
  var warned = Foliage(), unwarned = Foliage()
  for spell in spells {
    Spell { quenched, is_suffocating, has_rot, is_pot_bound, days } = spell
    supply = Supply { ..healthy, quenched, is_suffocating, is_pot_bound }
    for _ in 0..days {
      warned.pass_day(kind, Supply { ..supply, has_rot })
      unwarned.pass_day(kind, supply)
      expect without_warnings(warned) == unwarned
    }
  }
}

test "a warning stays while the roots lack air, and then fades as fast as any other yellow" {
  var foliage = Foliage()
  foliage.pass_day(:pilea, Supply { ..healthy, has_rot: true })
  foliage.pass_day(:pilea, Supply { ..healthy, is_suffocating: true })
  expect foliage.leaves.map(leaf => leaf.shown_yellow()) == [60, 7, 5, 3]
  foliage.pass_day(:pilea, healthy)
  expect foliage.leaves.map(leaf => leaf.shown_yellow()) == [56, 3, 1, 0]
  for _ in 0..7 { foliage.pass_day(:pilea, healthy) }
  expect foliage.clues() == [:yellowing]
  foliage.pass_day(:pilea, healthy)
  expect foliage.clues() == [:content]
}

fn leafy(count: Int) -> Foliage {
  Foliage { leaves: List.filled_by(count, number => Leaf { number, size: 100 }) }
}

fn leaves_after_a_split(count: Int, part: Size, whole: Size) -> (Int, Int) {
  parts = leafy(count).split(Share { part, whole })
  (parts.old_plant.leaves.size, parts.new_plant.leaves.size)
}

test "the new plant's share of the leaves is rounded down, but each has two" {
  expect leaves_after_a_split(18, 3130, 4600) == (6, 12)
  expect leaves_after_a_split(10, 499, 1000) == (6, 4)
  expect leaves_after_a_split(7, 1, 10) == (5, 2) and leaves_after_a_split(7, 99, 100) == (2, 5)
  expect leaves_after_a_split(4, 0, 1) == (2, 2) and leaves_after_a_split(4, 1, 1) == (2, 2)
}

test "whatever the share, each plant has older leaves and newer ones, in their order" {
  for count in 4..=(Species.all.map(kind => kind.most_leaves).max() else 0) {
    for part in 0..=count {
      parts = leafy(count).split(Share { part, whole: count })
      for side in pair.Side.all {
        numbers = parts.of(side).leaves.map(leaf => leaf.number)
        expect numbers == numbers.sorted()
        expect numbers.any(it => it < count / 2) and numbers.any(it => it >= count - count / 2)
      }
    }
  }
}

// The numbers of the leaves that a pinch leaves, of some that are numbered from 0.
fn left_by_a_pinch(leaves: [Leaf]) -> List<Int> {
  var foliage = Foliage {
    leaves: List.filled_by(leaves.size, at => Leaf { ..leaves[at], number: at }),
  }

  promised = foliage.pinch_count()
  foliage.pinch()
  expect foliage.leaves.size == leaves.size - promised and foliage.pinch_count() == 0
  foliage.leaves.map(leaf => leaf.number)
}

const green = Leaf { number: 0, size: 100, unfurled: 100 }
const brown = Leaf { ..green, scorch: 50 }

test "a leaf is pinched off once it's yellow or brown enough to give a clue" {
  for leaf in [
    Leaf { ..green, yellow: 25 },
    Leaf { ..green, warning: 25 },
    Leaf { ..green, scorch: 15 },
  ] {
    expect left_by_a_pinch([green, leaf, green]) == [0, 2]
  }

  nearly = Leaf { ..green, yellow: 24, warning: 24, scorch: 14 }
  expect left_by_a_pinch([nearly, Leaf { ..green, is_stunted: true }, green, green]) == [0, 1, 2, 3]
}

test "a pinch takes the oldest first, and leaves two" {
  expect left_by_a_pinch([brown, brown, brown, brown]) == [2, 3]
  expect left_by_a_pinch([green, brown, brown, brown]) == [0, 3]
  expect left_by_a_pinch([brown, brown]) == [0, 1] and left_by_a_pinch([brown]) == [0]
  expect left_by_a_pinch([]).is_empty()
}

test "the leaf that warns of rot stays, even if it's brown too, until it begins to fade" {
  expect left_by_a_pinch([Leaf { ..brown, warning: 60 }, brown, green, green]) == [0, 2, 3]
  expect left_by_a_pinch([Leaf { ..brown, warning: 60 }, brown, brown, brown]) == [0, 3]
  expect left_by_a_pinch([Leaf { ..green, warning: 56 }, green, green]) == [1, 2]
}

// A new leaf takes its number, and so its place, from the newest.
test "whatever a plant has been through, a pinch hides no rot, and spares its newest leaf" (
  kind: Species,
  spells: List<Spell>,
) {
  var foliage = Foliage()
  for spell in spells {
    Spell { quenched, is_suffocating, has_rot, is_pot_bound, days } = spell
    supply = Supply { ..healthy, quenched, is_suffocating, has_rot, is_pot_bound }
    for _ in 0..days { foliage.pass_day(kind, supply) }
    before = copy foliage
    foliage.pinch()
    expect foliage.leaves.size >= 2 and foliage.leaves.last() == before.leaves.last()
    if has_rot { expect foliage.clues().has(:yellowing) }
  }
}
