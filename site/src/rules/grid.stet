// The inside of every pot is divided in the same way: into rows from top to bottom, each row into
// rings of equal area, and each ring into slices like a cake's. So a row's cells are all one size.
import math { tau }

pub const row_count = 12
pub const ring_count = 3
pub const slice_count = 6

// A column is one slice of one ring, all the way down.
pub const column_count = ring_count * slice_count
pub const cell_count = row_count * column_count

pub type Row = Int where 0 <= it < row_count
pub type Column = Int where 0 <= it < column_count
pub type Cell = Int where 0 <= it < cell_count

pub fn cell(row: Row, column: Column) -> Cell { row * column_count + column }
pub fn row_of(place: Cell) -> Row { place / column_count }
pub fn column_of(place: Cell) -> Column { place % column_count }

pub fn touches_wall(column: Column) -> Bool { column >= column_count - slice_count }

// The next column round the same ring.
pub fn beside(column: Column) -> Column {
  column - column % slice_count + (column + 1) % slice_count
}

// `outward` runs from 0 at the stem to 1 at the wall. An angle of 0 points to the right.
pub fn column_at(outward: F64, angle: F64) -> Column {
  ring = (outward * outward * F64(ring_count)).to_int_clamped(0, ring_count - 1)
  slice = (angle / tau * F64(slice_count)).round().to_int_clamped().floor_mod(slice_count)
  ring * slice_count + slice
}

// How far to the right a column's middle is, from -1 at the left wall to 1 at the right one.
pub fn across(column: Column) -> F64 {
  outward = ((F64(column / slice_count) + 0.5) / F64(ring_count)).sqrt()
  outward * (F64(column % slice_count) * tau / F64(slice_count)).cos()
}

expect beside(0) == 1 and beside(5) == 0 and beside(17) == 12
expect column_at(0.1, 0.0) == 0 and column_at(1.0, -0.9) == 17 and column_at(0.7, 3.1) == 9
expect across(12) > 0.9 and across(15) < -0.9
