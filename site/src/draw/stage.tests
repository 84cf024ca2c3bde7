// The snow falls by half a cell a second, so this is its row after six hours.
test "snowflakes don't line up late in the night" {
  expect cell_random(vec2(3240, -10_800)) != cell_random(vec2(3241, -10_800))
}

// These reach as far as the snow falls in a month.
test "neighboring cells differ, however far out they are" (x: i16, y: i16) {
  corner = vec2(F32(x), F32(y)) * 40
  lucks = List.filled_by(64, k => cell_random(corner + vec2(F32(k % 8), F32(k / 8))))
  expect lucks.all(luck => lucks.count(other => other == luck) <= 2)
}
