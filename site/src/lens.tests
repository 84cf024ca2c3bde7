test "a pointer touches the world up to the window's edges, and not beyond them" {
  zoomed = Camera2d { top_left: vec2(40, 30), size: vec2(80, 48) }
  expect point_under(zoomed, vec2(0, 0)) == vec2(40, 30)
  expect point_under(zoomed, vec2(0.5, 0.25)) == vec2(80, 42)
  expect point_under(zoomed, vec2(1, 1)) == vec2(120, 78)
  for outside in [vec2(-0.1, 0.25), vec2(1.1, 0.25), vec2(0.5, -0.1), vec2(0.5, 1.1)] {
    expect point_under(zoomed, outside) is none
  }
}
