test "a store gives no more than it has" {
  var water = Water()
  water.pour(3, 500)
  water.move(3, saucer, 800)
  water.move(saucer, 3, -20)
  expect water.at(3) == 0 and water.at(saucer) == 500
  water.lose(saucer, 9000, :drained)
  expect water.drained == 500 and water.held() == 0
}

test "the figures that are shown add up, even when each has a fraction" {
  var water = Water()
  water.pour(0, 10_000)
  water.lose(0, 1600, :drained)
  water.lose(0, 2600, :drunk)
  water.lose(0, 4100, :evaporated)
  expect water.account() == Account { poured: 10, held: 2, drained: 1, drunk: 3, evaporated: 4 }
}

// The total, the mix, the saucer and the three fates, of the old plant and then of the new.
fn split_in_quarters(evaporated: Int) -> List<List<Int>> {
  var water = Water()
  water.pour(0, 7_999)
  water.pour(saucer, 1_001)
  water.lose(0, 400, :drained)
  water.lose(0, 2_000, :drunk)
  water.lose(0, evaporated, :evaporated)
  parts = water.split(Share { part: 1, whole: 4 })
  [parts.old_plant, parts.new_plant].map(part => {
    List<Int>()
      + [part.poured, part.at(0), part.at(saucer), part.drained, part.drunk, part.evaporated]
  })
}

test "each part of the account is split by the share, and the totals are whole milliliters" {
  expect split_in_quarters(4_000)
    == [[7_000, 1_200, 751, 300, 1_500, 3_249], [2_000, 399, 250, 100, 500, 751]]
}

test "with nothing evaporated, the totals still add up" {
  expect split_in_quarters(0)
    == [[6_751, 4_200, 751, 300, 1_500, 0], [2_249, 1_399, 250, 100, 500, 0]]
}
