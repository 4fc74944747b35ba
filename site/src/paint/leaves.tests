import test_tabs { BrowserTab, css, wait }
import ../helpers { clues, open_page, save_with_leaves, scorched, store_save }
import ../rules/helpers as rule_helpers
import ../rules/sill { Resident, Routine }

with test_tabs

pub fn is_brown(tab: BrowserTab, x: F64, y: F64) -> Bool {
  color = tab.color_at(css("canvas"), x, y)
  (color.r, color.g, color.b) == (0x8a, 0x5a, 0x30)
}

// How many points of a grid over the chosen plant's leaves have the brown of a tip.
pub fn brown_points(tab: BrowserTab) -> Int {
  wait(400ms)
  List
    .filled_by(
      46 * 34,
      at => is_brown(tab, 180.0 + 12.0 * F64(at % 46), 60.0 + 12.0 * F64(at / 46)),
    )
    .count(it => it)
}

// A plant in full leaf, whose oldest grows at the back, and whose others are just short of the
// clue.
fn with_oldest_leaf(kind: Species, scorch: foliage.Percent, warning: foliage.Percent) -> Text {
  cutting = Resident("Test", kind, 1, rule_helpers.plain_pot())
  var leaves = List.filled_by(kind.most_leaves, at => {
    Leaf { number: 7 + at, size: 120, unfurled: 100, scorch: 14 }
  })

  leaves[0] = Leaf { ..leaves[0], scorch, warning }
  save_with_leaves(cutting, Foliage { leaves })
}

test "on any kind of plant, a brown tip can be seen just when it gives the clue" {
  set_time_limit(5m)
  tab = open_page()
  kind = each(Species.all)
  for (scorch, warning) in [(14, 0), (15, 0), (15, 60)] {
    store_save(tab, with_oldest_leaf(kind, scorch, warning))
    found = brown_points(tab)
    expect if clues(tab).has(scorched) { found >= 2 } else { found == 0 }
  }
}

// How many points of a grid over the chosen plant's leaves are plainly yellow.
pub fn yellow_points(tab: BrowserTab) -> Int {
  wait(400ms)
  List
    .filled_by(36 * 30, at => {
      tab.color_at(css("canvas"), 170.0 + 16.0 * F64(at % 36), 60.0 + 16.0 * F64(at / 36))
    })
    .count(color => color.r > 200 and color.g > 170 and color.b < 90)
}

test "the oldest leaf is plainly yellow in the picture, even if it's scorched and grows at the back" {
  set_time_limit(5m)
  pot = rule_helpers.plain_pot(finish: :clay)
  var resident = Resident("Test", each(Species.all), 1, pot)
  resident.routine = Routine { is_on: true, days: 5, ml: 40 }
  for _ in 0..50 { resident.pass_day() }

  tab = open_page()
  found = [0, plain_yellow].map(warning => {
    // A leaf's number says where it grows, and number 7 is at the back.
    var foliage = copy resident.plant.foliage
    foliage.leaves[0] = Leaf { ..foliage.leaves[0], number: 7, scorch: 100, warning }
    store_save(tab, save_with_leaves(resident, foliage))
    yellow_points(tab)
  })

  expect found[1] >= found[0] + 2
}
