import ./helpers { plain_pot }
import ./plant { Plant }

fn way_into(damp: Int, air: Int, is_open: Bool = true) -> Way {
  Way { end: Point {}, is_open, climate: Climate { damp, air }, crowd: 0, habit: 0 }
}

test "a tip prefers damp with air to mud, to dust, and to anything that's blocked" {
  ways = [
    way_into(1400, 10),
    way_into(600, 200),
    way_into(50, 500),
    way_into(900, 300, is_open: false),
  ]
  expect best_way(ways, 200)?.climate == some(Climate { damp: 600, air: 200 })
  expect best_way(ways[3..], 200) is none
}

// The right of the pot is damp, and the left is dry.
fn damp_on_the_right(pot: Pot) -> Surroundings {
  climate = List.filled_by(grid.cell_count, cell => {
    Climate { damp: if grid.across(grid.column_of(cell)) > 0.0 { 900 } else { 100 }, air: 300 }
  })

  Surroundings { pot, climate, crowds: List.filled(grid.cell_count, 0), comfort: 200 }
}

test "a tip that's heading down between damp and dry turns to the damp" {
  around = damp_on_the_right(plain_pot())
  var rng = random.new(1), rightward = 0
  for _ in 0..100 {
    way = best_way(around.open_ways(Point { y: 20.0 }, down, edit rng), 200) else continue
    if way.end.x >= 0.0 { rightward += 1 }
  }

  expect rightward >= 95
}

test "a circling tip keeps to the wall, and to its direction" (shape: pot.Shape, seed: u8) {
  pot_in_use = plain_pot(shape: shape)
  tip = Point { x: pot_in_use.radius_at(30.0) - 1.0, y: 30.0 }
  var rng = random.new(seed)
  for way in damp_on_the_right(pot_in_use).circling_ways(tip, Point { z: -1.0 }, edit rng) {
    expect way.is_open and way.end.z < -4.0
    expect pot_in_use.radius_at(way.end.y) - way.end.radius() < 1.5
  }
}

test "stones block about half of the ways through grit, and nothing blocks soil" {
  var rng = random.new(1)
  places = List.filled_by(400, _ => Point { y: 40.0 } + any_direction(edit rng) * 25.0)
  expect 160 < places.count(place => is_in_a_grain(plain_pot(medium: :grit), place)) < 240
  expect not places.any(place => is_in_a_grain(plain_pot(), place))
}

test "roots circle a pot of bark or grit without growing into a chip or a stone" {
  stony = plain_pot(medium: each(pot.Medium.bark, pot.Medium.grit), finish: :clay)
  var grown = Plant("Test", :pilea, 1, stony)
  for _ in 0..60 {
    grown.water(:above(0), 100)
    grown.empty_saucer()
    grown.pass_day()
  }

  lengths = grown.ball.lengths.values()
  expect lengths.count(length => length.circles is not none) * 8 > lengths.size
  expect lengths.count(length => is_in_a_grain(stony, length.end)) == 0
}
