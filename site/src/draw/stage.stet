// What every shader needs to know about the frame, and a few formulas that they share.
import graphics { Texture }
import shading { Camera2d, Quad, Rgb, Vec2, floor, random, saturate, vec2 }
import ../house/rooms { Area }

// The part of the world that always shows, until someone zooms in.
pub const picture = Camera2d { top_left: vec2(2, -3), size: vec2(156, 112) }

// `pixel` is the width of one, and `lighting` is a map of the light over the whole picture.
pub data Stage { pixel: F32, time: F32, lighting: Texture }

pub fn Stage.light_at(self, point: Vec2) -> Rgb {
  @lighting.sample((point - picture.top_left) / picture.size).rgb()
}

// How much of a pixel a shape covers, if the pixel's center is this far outside it.
pub fn Stage.coverage(self, distance: F32) -> F32 { saturate(0.5 - distance / @pixel) }

// The same for a line, which grows fainter once it's thinner than a pixel.
pub fn Stage.line_coverage(self, distance: F32, radius: F32) -> F32 {
  @coverage(distance - max(radius, @pixel / 2)) * saturate(2 * radius / @pixel)
}

// How far a point is outside a rounded rectangle that's centered on the origin.
pub fn box_distance(point: Vec2, half_size: Vec2, rounding: F32 = 0) -> F32 {
  beyond = point.abs() - half_size + rounding
  beyond.max(Vec2.zero()).length() + min(max(beyond.x, beyond.y), 0) - rounding
}

// A number from 0 to 1 that's the same all over one cell of the unit grid. The pattern repeats, so
// that the seed stays small however far the snow has fallen.
pub fn cell_random(point: Vec2) -> F32 {
  cell = point.map(floor) - (point / 8192 + 0.5).map(floor) * 8192
  random((cell.x * 157 + cell.y * 1013).to_int_clamped(-9_000_000, 9_000_000))
}

pub fn quad_over(area: Area) -> Quad { Quad.rectangle(area.center, area.size, 0) }
