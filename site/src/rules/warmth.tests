import shading { vec2 }

test "a stroke warms a band with round ends" {
  stroke = Warmth { from: vec2(10, 10), to: vec2(20, 10), radius: 5 }
  for inside in [vec2(15, 14.9), vec2(5.1, 10), vec2(23, 13.9)] { expect stroke.covers(inside) }
  for outside in [vec2(15, 15.1), vec2(4.9, 10), vec2(23, 14.1)] {
    expect not stroke.covers(outside) and stroke.covers(outside, margin: 0.2)
  }
}
