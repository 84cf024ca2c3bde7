// What the visitor is doing with the pointer.
import shading { Camera2d, Vec2, vec2 }
import ./house/hand { Touch }

// `at` runs from (0, 0) to (1, 1) across the window.
data Cursor { at: Vec2, is_pressed: Bool }

var cursor: Cursor? = none

pub fn press(event: PointerEvent) { follow(event, event.button == 0) }

pub fn move(event: PointerEvent) { follow(event, @cursor?.is_pressed == true) }

// A mouse goes on hovering when it's let go, but a finger has gone.
pub fn lift(event: PointerEvent) {
  if event.touch { leave() } else { follow(event, false) }
}

pub fn leave() { @cursor = none }

fn follow(event: PointerEvent, is_pressed: Bool) {
  at = vec2(F32(event.x / max(event.width, 1.0)), F32(event.y / max(event.height, 1.0)))
  @cursor = Cursor { at, is_pressed }
}

pub fn touch(camera: Camera2d) -> Touch? {
  seen = try @cursor
  Touch { at: camera.top_left + seen.at * camera.size, is_pressed: seen.is_pressed }
}
