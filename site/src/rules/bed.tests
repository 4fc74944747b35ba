import ./helpers { plain_pot }

fn watered(pot: Pot, spout: Spout, ml: Int, days: Int) -> Bed {
  var bed = Bed(pot)
  bed.pour(spout, ml * per_ml)
  for _ in 0..days * ticks_per_day { bed.tick() }
  bed
}

fn damp(bed: Bed, row: Row, column: Column = 0) -> Int {
  bed.climate()[grid.cell(row, column)].damp
}

test "a glass of water stays in soil, and most of it runs straight through grit" {
  in_saucer =
    Medium.all.map(medium => watered(plain_pot(medium: medium), :above(0), 180, 0).water.at(saucer))
  [soil, bark, grit] = in_saucer else panic("there are three media")
  expect soil == 0 and 25_000 < bark < 35_000 and grit > 120_000
}

test "a sip from above wets only the top, and a sip from below only the bottom" {
  above = watered(plain_pot(), :above(0), 50, 1)
  expect damp(above, 1) > 300 and damp(above, 11) < 30
  below = watered(plain_pot(), :below, 50, 1)
  expect damp(below, 11) > 600 and damp(below, 1) < 30
}

test "water that's poured at the right rim stays on the right" {
  bed = watered(plain_pot(), :above(100), 60, 1)
  expect damp(bed, 3, column: 12) > 4 * damp(bed, 3, column: 15)
}

test "a layer of grit stops water climbing from the saucer" {
  crocked = Pot { ..plain_pot(), layers: [:soil, :soil, :soil, :grit] }
  expect damp(watered(plain_pot(), :below, 140, 1), 7) > 900
  expect damp(watered(crocked, :below, 140, 1), 7) < 200
}

test "clay dries faster than a glaze, and from the wall inward" {
  clay = watered(plain_pot(finish: :clay), :above(0), 200, 5)
  glazed = watered(plain_pot(), :above(0), 200, 5)
  expect clay.water.evaporated > 2 * glazed.water.evaporated
  expect damp(clay, 6, column: 12) < damp(clay, 6, column: 0)
}

test "standing water leaves no air at the bottom, until the saucer is emptied" {
  var bed = watered(plain_pot(), :above(0), 400, 3)
  expect bed.climate()[cell_count - 1].air == 0
  for _ in 0..3 * ticks_per_day {
    bed.empty_saucer()
    bed.tick()
  }

  expect bed.climate()[cell_count - 1].air > 120
}

test "what a saucer can't take is drained" {
  bed = watered(plain_pot(), :below, 200, 0)

  // The saucer takes three tenths of the pot's 487 ml.
  expect bed.water.account()
    == water.Account { poured: 200, held: 147, drained: 53, drunk: 0, evaporated: 0 }
}

test "water that's left in a saucer under grit dries up, and none is drained or drunk" {
  bed = watered(plain_pot(medium: :grit), :below, 100, 60)
  expect bed.water.at(saucer) == 0 and bed.water.evaporated > 80_000
  expect bed.water.drained == 0 and bed.water.drunk == 0
}

test "a glazed pot dries from its surface, and a clay one from its wall too" (finish: pot.Finish) {
  bed = watered(plain_pot(finish: finish), :above(0), 250, 1)
  var dried = copy bed.water
  evaporate(edit dried, bed.pot, strata_of(bed.pot))
  for cell in 0..cell_count {
    is_exposed =
      grid.row_of(cell) == 0 or (finish == :clay and grid.touches_wall(grid.column_of(cell)))
    expect (dried.at(cell) < bed.water.at(cell)) == is_exposed
  }
}

test "a move drains the old saucer, and what the new mix can't catch" {
  var bed = watered(plain_pot(), :above(0), 260, 0)
  bed.pour(:below, 40 * per_ml)
  expect bed.water.at(saucer) == 40 * per_ml

  // Soil catches 57% of the pot's 487 ml, which is more than it has been given.
  bed.move_to(plain_pot(finish: :clay))
  expect bed.water.account()
    == water.Account { poured: 300, held: 260, drained: 40, drunk: 0, evaporated: 0 }

  // Grit catches 11%.
  bed.move_to(plain_pot(medium: :grit))
  expect bed.water.account()
    == water.Account { poured: 300, held: 54, drained: 246, drunk: 0, evaporated: 0 }
}

type Step = pour(Spout, u8) | wait | empty | move(Pot)

test "no cell holds more than its pores, and no saucer more than its volume" (
  pot: Pot,
  steps: List<Step>,
) {
  var bed = Bed(pot)
  for step in steps {
    match step {
      :pour(spout, glasses) => bed.pour(spout, Int(glasses) * 10 * per_ml)
      :wait => bed.tick()
      :empty => bed.empty_saucer()
      :move(next) => bed.move_to(next)
    }

    strata = strata_of(bed.pot)
    for cell in 0..cell_count { expect bed.water.at(cell) <= strata[grid.row_of(cell)].pores }
    expect bed.water.at(saucer) <= bed.pot.saucer_volume()
  }
}
