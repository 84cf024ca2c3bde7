// A patch that's too warm for ice: the stroke that a hand has just made, or a circle if it's still.
import shading { Vec2, saturate }

pub data Warmth { from: Vec2, to: Vec2, radius: F32 }

pub fn Warmth.covers(self, point: Vec2, margin: F32 = 0) -> Bool {
  distance_to_line(point, @from, @to) < @radius + margin
}

// How far along the line its nearest point to `point` is, from 0 to 1.
pub fn fraction_along(point: Vec2, from: Vec2, to: Vec2) -> F32 {
  saturate((point - from).dot(to - from) / max((to - from).length_squared(), 0.000001))
}

pub fn distance_to_line(point: Vec2, from: Vec2, to: Vec2) -> F32 {
  (point - from.mix(to, fraction_along(point, from, to))).length()
}
