// Which part of the world the window shows.
import shading { Camera2d, Vec2, vec2 }
import extra/gestures { Motion }
import extra/zoomable/zoom { Extent, Zoom }
import ./draw/stage { picture }

pub const most_zoom = 6.0

// At a scale of 1, the whole picture is fitted into the window.
pub fn camera(framing: Zoom, window: Vec2) -> Camera2d {
  size = window / (pixels_per_unit(window) * F32(framing.scale))
  center = picture.top_left + picture.size * vec2(F32(framing.x), F32(framing.y))
  Camera2d { top_left: center - size / 2, size }
}

// The point of the world under a place in the window, which runs from (0, 0) to (1, 1). A drag is
// reported even beyond the window's edges, where it touches nothing.
pub fn point_under(seen: Camera2d, at: Vec2) -> Vec2? {
  if 0 <= at.x <= 1 and 0 <= at.y <= 1 { seen.top_left + at * seen.size } else { none }
}

pub fn follow(edit framing: Zoom, motion: Motion, window: Vec2) {
  fitted = picture.size * pixels_per_unit(window)
  framing.follow(motion, Extent(window.x, fitted.x), Extent(window.y, fitted.y), most_zoom)
}

// The hand shrinks against the house as the view zooms in. It's 1 for a whole hand.
pub fn hand_size(framing: Zoom) -> F32 { 1 / F32(framing.scale).sqrt() }

fn pixels_per_unit(window: Vec2) -> F32 {
  min(window.x / picture.size.x, window.y / picture.size.y)
}
