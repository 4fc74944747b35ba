// A bed is a pot of mix with the water that's in it. This is how that water seeps and lingers.
import json { Json }
import math { tau }
import ./grid { Cell, Column, Row, cell_count, column_count, row_count }
import ./pair { Pair, Share }
import ./pot { Medium, Pot }
import ./water { Amount, Store, Water, has_only_lost, has_only_moved, per_ml, saucer }

pub const ticks_per_day = 8

// How many microliters a square millimeter of damp surface loses in a tick.
const surface_loss = 0.14
const clay_loss = 0.075
const saucer_loss = 0.1

// From above, the can is aimed anywhere from the left rim at -100 to the right one at 100.
pub type Aim = Int where -100 <= it <= 100
pub type Spout = above(Aim) | below

// What a root finds in a cell, in thousandths. Dampness is 1000 in a mix that has just drained, and
// air is a share of the cell's volume.
pub data Climate { damp: Int, air: Int }

pub type Bed { pub readonly pot: Pot, pub readonly water: Water }
pub Bed is Json

// The medium's percentages as microliters, for each cell of one row.
data Stratum { medium: Medium, volume: Int, pores: Int, catches: Amount, holds: Int }

// What a passing stream can leave in one cell of a row.
spec fn most_caught(pot: Pot, row: Row) -> Int {
  pot.cell_volume(row) * pot.medium_in(row).catches / 100
}

fn strata_of(pot: Pot) -> List<Stratum> {
  claim result.size == row_count
  claim every row: Row { result[row].catches == most_caught(pot, row) }

  List.filled_by(row_count, row => {
    medium = pot.medium_in(row)
    volume = pot.cell_volume(row)
    Stratum {
      medium,
      volume,
      pores: volume * medium.pores / 100,
      catches: volume * medium.catches / 100,
      holds: volume * medium.holds / 100,
    }
  })
}

pub fn Bed.new(pot: Pot) -> Bed {
  claim result.pot == pot and result.water.poured == 0

  Bed { pot, water: Water() }
}

pub fn Bed.climate(self) -> List<Climate> {
  strata = strata_of(@pot)
  List.filled_by(cell_count, cell => {
    stratum = strata[grid.row_of(cell)]
    wet = @water.at(cell)
    air = (stratum.pores - wet) * 1000 / stratum.volume + air_through_wall(@pot, cell)
    Climate { damp: wet * 1000 / stratum.holds, air }
  })
}

fn air_through_wall(pot: Pot, cell: Cell) -> Int {
  if pot.finish == :glazed { return 0 }
  if grid.touches_wall(grid.column_of(cell)) { 70 } else { 25 }
}

pub fn Bed.pour(edit self, spout: Spout, amount: Amount) {
  claim @water.poured == old @water.poured + amount and @pot == old @pot
  claim @water.drunk == old @water.drunk and @water.evaporated == old @water.evaporated

  // Nothing drains unless the saucer is left brimming.
  claim @water.drained == old @water.drained or @water.at(saucer) == @pot.saucer_volume()

  match spout {
    :above(aim) => sprinkle(edit @water, aim, amount)
    :below => @water.pour(saucer, amount)
  }

  run_down(edit @water, strata_of(@pot), is_seeping: false)
  overflow(edit @water, @pot)
}

// A can over the middle wets the whole surface, and one over the rim wets only that side.
fn sprinkle(edit water: Water, aim: Aim, amount: Amount) {
  claim water.poured == old water.poured + amount and water.held() == old water.held() + amount
  claim water.drunk == old water.drunk and water.evaporated == old water.evaporated

  weights = List.filled_by(column_count, column => {
    (100.0 + 3.0 * F64(aim) * grid.across(column)).to_int_clamped(0, 400)
  })

  total = weights.sum()
  var left = amount
  for column in 1..column_count {
    share = (amount * weights[column] / total).clamp(0, left)
    water.pour(grid.cell(0, column), share)
    left -= share
  }

  water.pour(grid.cell(0, 0), left)
}

// Lets three hours pass.
pub fn Bed.tick(edit self) {
  claim @water.poured == old @water.poured and @pot == old @pot

  // Only a plant drinks, and only a saucer that's too full drains.
  claim @water.drunk == old @water.drunk
  claim @water.drained == old @water.drained
    or (any overflow(brimming, pot) returned _ {
      pot == @pot
        and brimming.at(saucer) == pot.saucer_volume()
        and brimming.drained == @water.drained
    })

  strata = strata_of(@pot)
  wick(edit @water, strata)
  run_down(edit @water, strata, is_seeping: true)
  soak_up(edit @water, @pot, strata, 0)
  soak_up(edit @water, @pot, strata, min(@water.at(saucer) * 300 / @pot.saucer_volume(), 100))
  overflow(edit @water, @pot)
  evaporate(edit @water, @pot, strata)
}

// A cell's own water, and all that the cells above it can't catch.
spec fn reaching(water: Water, strata: [Stratum], cell: Cell) -> Int {
  require strata.size == row_count
  decreases cell

  if cell < column_count { return water.at(cell) }
  above = cell - column_count
  water.at(cell) + max(reaching(water, strata, above) - strata[grid.row_of(above)].catches, 0)
}

spec fn has_room(water: Water, strata: [Stratum]) -> Bool {
  require strata.size == row_count

  every cell: Cell { water.at(cell) <= strata[grid.row_of(cell)].catches }
}

proof fn same_cells(a: Water, b: Water, strata: [Stratum], cell: Cell) {
  require strata.size == row_count
  require every other: Cell { a.at(other) == b.at(other) }
  claim reaching(a, strata, cell) == reaching(b, strata, cell)
  decreases cell

  if cell >= column_count { same_cells(a, b, strata, cell - column_count) }
}

// What a cell can't catch falls to the one below at once. Given time, more seeps after it.
fn run_down(edit water: Water, strata: [Stratum], is_seeping: Bool = true) {
  require strata.size == row_count
  claim has_only_moved(old water, water)
  claim if not is_seeping {
    every cell: Cell {
      water.at(cell) == min(reaching(old water, strata, cell), strata[grid.row_of(cell)].catches)
    }
  }

  claim if not is_seeping and has_room(old water, strata) { identical(water, old water) }

  for cell in 0..cell_count {
    invariant if not is_seeping {
      every other: Cell {
        water.at(other)
          == if other < cell {
            min(reaching(old water, strata, other), strata[grid.row_of(other)].catches)
          } else if other < cell + column_count {
            reaching(old water, strata, other)
          } else {
            old water.at(other)
          }
      }
    }

    stratum = strata[grid.row_of(cell)]
    caught = min(water.at(cell), stratum.catches)
    loose = if is_seeping { max(caught - stratum.holds, 0) } else { 0 }
    below = min(cell + column_count, saucer)
    water.move(cell, below, water.at(cell) - caught + loose * stratum.medium.seeps / 100)
  }
}

// Dampness spreads to the cells that are next to it. It spreads sideways more slowly, since the
// cells are wider than they're tall.
fn wick(edit water: Water, strata: [Stratum]) {
  claim has_only_moved(old water, water)

  for cell in 0..cell_count {
    (row, column) = (grid.row_of(cell), grid.column_of(cell))
    even_out(edit water, strata, cell, grid.cell(row, grid.beside(column)), 2000)
    if not grid.touches_wall(column) {
      even_out(edit water, strata, cell, cell + grid.slice_count, 300)
    }

    if row + 1 < row_count { even_out(edit water, strata, cell, cell + column_count, 100) }
  }
}

fn even_out(edit water: Water, strata: [Stratum], a: Cell, b: Cell, resistance: Int) {
  claim has_only_moved(old water, water)

  (first, second) = (strata[grid.row_of(a)], strata[grid.row_of(b)])
  surplus = (water.at(a) * second.holds - water.at(b) * first.holds) / (first.holds + second.holds)
  flow = surplus * min(first.medium.wicks, second.medium.wicks) / resistance
  if flow > 0 { water.move(a, b, flow) } else { water.move(b, a, -flow) }
}

// Water climbs from the saucer, and fills less of each row that it reaches. First it dampens the
// mix. If some is still left standing, it floods `flood_percent` of the air spaces too.
fn soak_up(edit water: Water, pot: Pot, strata: [Stratum], flood_percent: Int) {
  claim has_only_moved(old water, water)

  var strength = 1.0
  for row in reverse 0..row_count {
    stratum = strata[row]
    flooded = stratum.holds + (stratum.pores - stratum.holds) * flood_percent / 100
    level = (F64(stratum.pores) * strength).to_int_clamped(0, flooded)
    ration = water.at(saucer) / column_count
    for column in 0..column_count {
      cell = grid.cell(row, column)
      water.move(saucer, cell, min(level - water.at(cell), ration))
    }

    strength = max(strength - pot.row_height() / stratum.medium.rise, 0.0)
  }
}

fn overflow(edit water: Water, pot: Pot) {
  claim has_only_lost(old water, water, :drained)
  claim water.drained == old water.drained + max(old water.at(saucer) - pot.saucer_volume(), 0)
  claim every cell: Cell { water.at(cell) == old water.at(cell) }

  water.lose(saucer, water.at(saucer) - pot.saucer_volume(), :drained)
}

fn evaporate(edit water: Water, pot: Pot, strata: [Stratum]) {
  claim has_only_lost(old water, water, :evaporated)

  for row in 0..row_count {
    (top, wall) = exposure(pot, row)
    for column in 0..column_count {
      cell = grid.cell(row, column)
      most = if grid.touches_wall(column) { top + wall } else { top }
      water.lose(cell, most * water.at(cell) / strata[row].holds, :evaporated)
    }
  }

  open_water = pot.widest() * pot.widest() * saucer_loss
  water.lose(saucer, open_water.to_int_clamped(), :evaporated)
}

// What a damp cell in this row loses in a tick through the surface, and through the wall.
fn exposure(pot: Pot, row: Row) -> (Int, Int) {
  radius = pot.radius_of(row)
  top_area = if row == 0 { tau / 2.0 * radius * radius / F64(column_count) } else { 0.0 }
  wall_area = tau * radius * pot.row_height() / F64(grid.slice_count)
  wall = if pot.finish == :clay { wall_area * clay_loss } else { 0.0 }
  ((top_area * surface_loss).to_int_clamped(), wall.to_int_clamped())
}

pub fn Bed.drink(edit self, cell: Cell, wanted: Int) {
  spec taken = wanted.clamp(0, old @water.at(cell))
  claim has_only_lost(old @water, @water, :drunk) and @pot == old @pot
  claim @water.drunk == old @water.drunk + taken and @water.at(cell) == old @water.at(cell) - taken

  @water.lose(cell, wanted, :drunk)
}

pub fn Bed.empty_saucer(edit self) {
  claim @water.at(saucer) == 0 and @water.drained == old @water.drained + old @water.at(saucer)
  claim has_only_lost(old @water, @water, :drained) and @pot == old @pot
  claim every cell: Cell { @water.at(cell) == old @water.at(cell) }

  @water.lose(saucer, @water.at(saucer), :drained)
}

pub fn Bed.split(self, share: Share) -> Pair<Bed> {
  parts = @water.split(share)
  Pair {
    old_plant: Bed { ..self, water: parts.old_plant },
    new_plant: Bed { ..self, water: parts.new_plant },
  }
}

// The fresh mix is dry. The water that the old mix held goes along with the roots, and whatever the
// new mix can't catch runs through it.
pub fn Bed.move_to(edit self, pot: Pot) {
  claim has_only_lost(old @water, @water, :drained) and @pot == pot
  claim @water.at(saucer) == 0
  claim every cell: Cell {
    @water.at(cell)
      == min(reaching(old @water, strata_of(pot), cell), most_caught(pot, grid.row_of(cell)))
  }

  // A mix that has room for it all loses nothing but what stood in the old saucer.
  claim if has_room(old @water, strata_of(pot)) {
    @water.drained == old @water.drained + old @water.at(saucer)
  }

  @empty_saucer()
  @pot = pot
  prove every cell: Cell {
    reaching(@water, strata_of(pot), cell) == reaching(old @water, strata_of(pot), cell)
  } by {
    same_cells(@water, old @water, strata_of(pot), cell)
  }

  run_down(edit @water, strata_of(pot), is_seeping: false)
  @empty_saucer()
}
