const healthy = Supply {
  quenched: 100,
  is_suffocating: false,
  has_rot: false,
  is_pot_bound: false,
  living_roots: 900,
}

// What the roots tell the leaves, and for how many days.
data Spell {
  quenched: Percent,
  is_suffocating: Bool,
  has_rot: Bool,
  is_pot_bound: Bool,
  days: Days,
}

type Days = Int where 1 <= it <= 20

fn without_warnings(foliage: Foliage) -> Foliage {
  Foliage { ..foliage, leaves: foliage.leaves.map(leaf => Leaf { ..leaf, warning: 0 }) }
}

test "a warning of rot costs no leaf and no growth, and doesn't hasten any other harm" (
  kind: Species,
  spells: List<Spell>,
) {
  var warned = Foliage(), unwarned = Foliage()
  for spell in spells {
    Spell { quenched, is_suffocating, has_rot, is_pot_bound, days } = spell
    supply = Supply { ..healthy, quenched, is_suffocating, is_pot_bound }
    for _ in 0..days {
      warned.pass_day(kind, Supply { ..supply, has_rot })
      unwarned.pass_day(kind, supply)
      expect without_warnings(warned) == unwarned
    }
  }
}

test "a warning stays while the roots lack air, and then fades as fast as any other yellow" {
  var foliage = Foliage()
  foliage.pass_day(:pilea, Supply { ..healthy, has_rot: true })
  foliage.pass_day(:pilea, Supply { ..healthy, is_suffocating: true })
  expect foliage.leaves.map(leaf => leaf.shown_yellow()) == [60, 7, 5, 3]
  foliage.pass_day(:pilea, healthy)
  expect foliage.leaves.map(leaf => leaf.shown_yellow()) == [56, 3, 1, 0]
  for _ in 0..7 { foliage.pass_day(:pilea, healthy) }
  expect foliage.clues() == [:yellowing]
  foliage.pass_day(:pilea, healthy)
  expect foliage.clues() == [:content]
}
