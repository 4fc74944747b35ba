test "a store gives no more than it has" {
  var water = Water()
  water.pour(3, 500)
  water.move(3, saucer, 800)
  water.move(saucer, 3, -20)
  expect water.at(3) == 0 and water.at(saucer) == 500
  water.lose(saucer, 9000, :drained)
  expect water.drained == 500 and water.held() == 0
}

test "the figures that are shown add up, even when each has a fraction" {
  var water = Water()
  water.pour(0, 10_000)
  water.lose(0, 1600, :drained)
  water.lose(0, 2600, :drunk)
  water.lose(0, 4100, :evaporated)
  expect water.account() == Account { poured: 10, held: 2, drained: 1, drunk: 3, evaporated: 4 }
}

test "each part of the account is split by the share, and the odd microliter stays" {
  var water = Water()
  water.pour(0, 9_000)
  water.pour(saucer, 1_001)
  water.lose(0, 400, :drained)
  water.lose(0, 2_000, :drunk)
  water.lose(0, 4_000, :evaporated)
  parts = water.split(Share { part: 1, whole: 4 })
  figures = [parts.old_plant, parts.new_plant].map(part => {
    (part.poured, part.at(0), part.at(saucer), part.drained, part.drunk, part.evaporated)
  })

  expect figures == [(7_501, 1_950, 751, 300, 1_500, 3_000), (2_500, 650, 250, 100, 500, 1_000)]
}
