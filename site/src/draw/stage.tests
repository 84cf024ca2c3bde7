// The snow falls by half a cell a second, so this is its row after six hours.
test "snowflakes don't line up late in the night" {
  expect cell_random(vec2(3240, -10_800)) != cell_random(vec2(3241, -10_800))
}
