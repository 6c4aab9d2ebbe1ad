test "a heading has no comma in its number" {
  expect heading("Best route", 1200) == "Best route, 1200 frames:"
}
