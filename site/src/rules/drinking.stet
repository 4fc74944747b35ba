// How much water a plant's roots draw from the mix, and from where.
import ./bed { Bed, Climate, ticks_per_day }
import ./foliage { Percent }
import ./grid { cell_count }
import ./water { has_only_lost }

// The microliters that one length of root can draw from damp mix in a tick.
const sip = 17

// Below this dampness, the mix won't give up its water.
const too_dry = 100

// Returns how much of the leaves' thirst was quenched.
pub fn drink_all_day(edit soil: Bed, crowds: [Size], thirst: Int) -> Percent {
  claim soil.water.poured == old soil.water.poured and soil.pot == old soil.pot

  drunk_before = soil.water.drunk
  for _ in 0..bed.ticks_per_day {
    soil.tick()
    drink(edit soil, crowds, thirst / ticks_per_day)
  }

  ((soil.water.drunk - drunk_before) * 100).ceil_div(max(thirst, 1)).clamp(0, 100)
}

// Each cell gives in proportion to its roots and its dampness. A cutting that has hardly any roots
// yet drinks through the foot of its stem.
fn drink(edit soil: Bed, crowds: [Size], wanted: Int) {
  claim has_only_lost(old soil.water, soil.water, :drunk) and soil.pot == old soil.pot

  climate = soil.climate()
  offers = List.filled_by(cell_count, cell => offer(climate[cell], crowds[cell] + stem_share(cell)))
  total = offers.sum()
  for cell in 0..grid.cell_count {
    if offers[cell] > 0 {
      soil.drink(cell, (offers[cell] * min(wanted, total)).ceil_div(total))
    }
  }
}

fn stem_share(cell: grid.Cell) -> Int {
  if grid.row_of(cell) < 3 and grid.column_of(cell) < grid.slice_count { 3 } else { 0 }
}

fn offer(climate: Climate, lengths: Int) -> Int {
  lengths * sip * (climate.damp - too_dry).clamp(0, 600) / 600
}
