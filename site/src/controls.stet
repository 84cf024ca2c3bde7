// What the visitor is doing. One pointer is the warm hand, and two fingers, the wheel, the middle
// button or the keys move the view.
import shading { Camera2d, Vec2, vec2 }
import extra/gestures { Motion, Pointers }
import extra/zoomable/zoom { Zoom }
import ./house/hand { Touch }
import ./lens

// `at` runs from (0, 0) to (1, 1) across the window.
data Cursor { id: Int, at: Vec2, is_pressed: Bool }

// `stroke` goes up for each new pointer, and whenever the camera has moved since the last frame.
pub type Controls {
  pub readonly framing: Zoom = Zoom(),
  cursor: Cursor? = none,
  pointers: Pointers = Pointers(),
  stroke: Int = 0,
  last_camera: Camera2d? = none,
}

pub fn Controls.new() -> Controls { Controls {} }

pub fn Controls.press(edit self, event: PointerEvent) {
  @pointers.press(event)
  @follow(event, event.button == 0)
}

pub fn Controls.move(edit self, event: PointerEvent) {
  if @is_bystander(event) { return }

  is_rubbing = @cursor?.is_pressed == true
  if @pointers.move(event) is some(motion) and not is_rubbing {
    @shift_view(motion, window_of(event))
  }

  @follow(event, is_rubbing)
}

// A mouse goes on hovering when it's let go, but a finger has gone.
pub fn Controls.lift(edit self, event: PointerEvent) {
  @pointers.lift(event)
  if event.touch { @cursor = none } else { @follow(event, false) }
}

pub fn Controls.leave(edit self, event: PointerEvent) {
  @pointers.cancel(event)
  if not @is_bystander(event) { @cursor = none }
}

// A mouse isn't lifted until its last button comes up, but the hand opens with the main one.
pub fn Controls.release_button(edit self, event: PointerEvent) {
  if event.button == 0 and edit @cursor is some(seen) { seen.is_pressed = false }
}

// The browser's menu swallows the end of the click that opened it. A finger that's held still asks
// for the menu too, and keeps its hold.
pub fn Controls.open_menu(edit self, event: PointerEvent) {
  if not event.touch { (@cursor, @pointers) = (none, Pointers()) }
}

// Whether some other pointer is pressing the hand down.
fn Controls.is_bystander(self, event: PointerEvent) -> Bool {
  @cursor is some(seen) and seen.is_pressed and seen.id != event.id
}

fn Controls.follow(edit self, event: PointerEvent, is_pressed: Bool) {
  at = vec2(F32(event.x), F32(event.y)) / window_of(event)
  if @cursor?.id != event.id { @stroke += 1 }
  @cursor = if @pointers.count() > 1 { none } else { Cursor { id: event.id, at, is_pressed } }
}

// The canvas fills the window.
fn window_of(event: PointerEvent) -> Vec2 {
  vec2(F32(max(event.width, 1.0)), F32(max(event.height, 1.0)))
}

pub fn Controls.shift_view(edit self, motion: Motion, window: Vec2) {
  lens.follow(edit @framing, motion, window)
}

// Call this once for each frame.
pub fn Controls.touch(edit self, camera: Camera2d) -> Touch? {
  if @last_camera != camera { @stroke += 1 }
  @last_camera = camera
  seen = try @cursor
  at = try lens.point_under(camera, seen.at)
  Touch { at, is_pressed: seen.is_pressed, size: 1 / F32(@framing.scale).sqrt(), stroke: @stroke }
}
