// What the visitor is doing. One pointer is the warm hand, and two fingers, the wheel, the middle
// button or the keys move the view.
import shading { Camera2d, Vec2, vec2 }
import extra/gestures { Motion, Pointers }
import extra/zoomable/zoom { Zoom }
import ./house/hand { Touch }
import ./lens

// `at` runs from (0, 0) to (1, 1) across the window.
data Cursor { at: Vec2, is_pressed: Bool }

var cursor: Cursor? = none
var pointers = Pointers()
pub var framing = Zoom()

pub fn press(event: PointerEvent) {
  @pointers.press(event)
  follow(event, event.button == 0)
}

pub fn move(event: PointerEvent) {
  is_rubbing = @cursor?.is_pressed == true
  if @pointers.move(event) is some(motion) and not is_rubbing { shift_view(motion) }
  follow(event, is_rubbing)
}

// A mouse goes on hovering when it's let go, but a finger has gone.
pub fn lift(event: PointerEvent) {
  @pointers.lift(event)
  if event.touch { @cursor = none } else { follow(event, false) }
}

pub fn leave(event: PointerEvent) {
  @pointers.cancel(event)
  @cursor = none
}

fn follow(event: PointerEvent, is_pressed: Bool) {
  at = vec2(F32(event.x / max(event.width, 1.0)), F32(event.y / max(event.height, 1.0)))
  @cursor = if @pointers.count() > 1 { none } else { Cursor { at, is_pressed } }
}

pub fn turn_wheel(event: PointerEvent) {
  event.prevent_default()
  shift_view(gestures.wheel(event, always_zooms: true))
}

pub fn press_key(event: KeyEvent) {
  window = window_size()
  if gestures.key(event, window.x, window.y) is some(motion) { shift_view(motion) }
}

pub fn zoom_by(scale: F64) {
  middle = window_size() / 2
  shift_view(Motion { x: middle.x, y: middle.y, scale })
}

fn shift_view(motion: Motion) { lens.follow(edit @framing, motion, window_size()) }

fn window_size() -> Vec2 {
  (width, height) = Window.size()
  vec2(F32(width), F32(height))
}

pub fn touch(camera: Camera2d) -> Touch? {
  seen = try @cursor
  at = try lens.point_under(camera, seen.at)
  Touch { at, is_pressed: seen.is_pressed, size: 1 / F32(@framing.scale).sqrt() }
}
