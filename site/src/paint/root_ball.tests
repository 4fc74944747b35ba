import ../rules/helpers { plain_pot }
import ../rules/plant { Plant }

test "a plant's first pot doesn't share a color with its fifth, once it's in a sixth" {
  expect color_of(5) != color_of(1)
}

fn difference(a: Color, b: Color) -> F64 {
  (a.red - b.red).abs() + (a.green - b.green).abs() + (a.blue - b.blue).abs()
}

test "each of forty pots has its own color, and the last nine are far apart" {
  for earlier in 0..40 {
    color = color_of(earlier)
    for tint in [Tint.rotten, :doomed] { expect difference(color, tint_color(tint)) > 70.0 }
    for later in 0..earlier {
      expect difference(color, color_of(later)) > (if earlier < 9 { 70.0 } else { 5.0 })
    }
  }
}

fn tints_on(ball: Roots, day: Int) -> List<(Id, Tint)> {
  strands_of(ball, 0).filter_map(strand => (strand.id, try strand.tint_on(day)))
}

test "each day of a replay has the roots that the plant had then, as sound as they were" (
  seed: u8,
) {
  var drowning = Plant("Test", :snake_plant, seed, plain_pot()), mornings = List<Roots>()
  for day in 0..30 {
    if day % 7 == 0 { drowning.water(:above(0), 150) }
    drowning.pass_day()
    mornings.push(drowning.ball)
  }

  for day, ball in mornings {
    as_it_was: List<(Id, Tint)> = ball.ids().reversed().map(id => {
      (id, if ball.lengths[id].is_alive() { Tint.grown(0) } else { :rotten })
    })

    expect tints_on(drowning.ball, day + 1) == as_it_was
  }
}
