test "a plant's first pot doesn't share a color with its fifth, once it's in a sixth" {
  expect color_of(5) != color_of(1)
}
