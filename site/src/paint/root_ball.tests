test "a plant's first pot doesn't share a color with its fifth, once it's in a sixth" {
  expect color_of(5) != color_of(1)
}

fn difference(a: Color, b: Color) -> F64 {
  (a.red - b.red).abs() + (a.green - b.green).abs() + (a.blue - b.blue).abs()
}

test "each of forty pots has its own color, and the last nine are far apart" {
  for earlier in 0..40 {
    color = color_of(earlier)
    for tint in [Tint.rotten, :doomed] { expect difference(color, tint_color(tint)) > 70.0 }
    for later in 0..earlier {
      expect difference(color, color_of(later)) > (if earlier < 9 { 70.0 } else { 5.0 })
    }
  }
}
