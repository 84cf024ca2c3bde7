// Where a pointer's event happened.
import shading { Vec2, vec2 }
import extra/zoomable/zoom { Zoom }
import ../lens

// In pixels from the canvas's top left corner, which stays put when Read makes it smaller.
pub fn place_of(event: PointerEvent) -> Vec2 { vec2(F32(event.x), F32(event.y)) }

// The point of the world that an event is over.
pub fn point_of(event: PointerEvent, framing: Zoom) -> Vec2? {
  lens.point_under(lens.camera(framing, window_of(event)), place_of(event) / window_of(event))
}

// The size of the canvas.
pub fn window_of(event: PointerEvent) -> Vec2 {
  vec2(F32(max(event.width, 1.0)), F32(max(event.height, 1.0)))
}
