import ./helpers { plain_pot }

test "a day's drink is what the leaves want, and comes from the cells that have roots" {
  var soil = Bed(plain_pot())
  soil.pour(:above(0), 250_000)
  (before, rooted) = (copy soil.water, grid.cell(8, 14))
  crowds = List<Size>.filled_by(cell_count, cell => if cell == rooted { 100 } else { 0 })
  drink(edit soil, crowds, 500)

  // Each of the 19 cells that give, 18 of them round the stem, rounds its share up.
  expect 500 <= soil.water.drunk < 519 and before.at(rooted) - soil.water.at(rooted) > 300
  for cell in 0..grid.cell_count {
    is_by_the_stem = grid.row_of(cell) < 3 and grid.column_of(cell) < 6
    expect (soil.water.at(cell) < before.at(cell)) == (cell == rooted or is_by_the_stem)
  }

  drunk = soil.water.drunk
  expect drink_all_day(edit soil, crowds, 4000) == 100
  expect 4000 <= soil.water.drunk - drunk < 4000 + 19 * ticks_per_day
}
