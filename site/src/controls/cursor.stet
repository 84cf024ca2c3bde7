// Which pointer is the hand, or the glass while Read is on, and where that is. During a pinch, none
// is.
import shading { Camera2d, Vec2 }
import extra/gestures { Motion, Pointers }
import ../house/hand { Touch }
import ../lens
import ./events { place_of }

// The pointer that has the cursor, and its place on the canvas.
data Owner { id: Int, at: Vec2, is_pressed: Bool, is_finger: Bool }

// `stroke` goes up whenever the hand jumps: for each new pointer, and when the camera has moved
// since the last frame.
pub type Cursor {
  owner: Owner? = none,
  pointers: Pointers = Pointers(),
  stroke: Int = 0,
  last_camera: Camera2d? = none,
}

pub fn Cursor.new() -> Cursor { Cursor {} }

pub fn Cursor.is_finger(self) -> Bool { @owner?.is_finger == true }

pub fn Cursor.place(self) -> Vec2? { @owner?.at }

// The point of the world that's under it.
pub fn Cursor.point(self, camera: Camera2d, window: Vec2) -> Vec2? {
  lens.point_under(camera, (try @owner).at / window)
}

pub fn Cursor.press(edit self, event: PointerEvent) {
  @pointers.press(event)
  @follow(event, event.button == 0)
}

// Returns how the view has to move. The pressed hand doesn't drag it, but the glass does.
pub fn Cursor.move(edit self, event: PointerEvent, is_glass: Bool) -> Motion? {
  if @is_bystander(event) { return none }

  // A mouse's release can be lost, but each of its moves says whether a button is down.
  if not event.touch and event.pressure == 0.0 {
    @pointers.cancel(event)
    if @owner?.is_pressed == true { @owner = none }
  }

  is_pressed = @owner?.is_pressed == true
  motion = @pointers.move(event)

  // A finger that has been in a pinch has no cursor, and doesn't get it back.
  if not event.touch {
    @follow(event, is_pressed)
  } else if edit @owner is some(finger) and finger.id == event.id {
    finger.at = place_of(event)
  }

  if is_glass or not is_pressed { motion } else { none }
}

// A mouse goes on hovering when it's let go, but a finger has gone. Returns whether that was a
// click or a tap, and not a drag, a pinch or another button's press.
pub fn Cursor.lift(edit self, event: PointerEvent) -> Bool {
  went_nowhere = @pointers.lift(event)
  if event.touch { @owner = none } else { @follow(event, false) }
  went_nowhere and event.button == 0
}

pub fn Cursor.leave(edit self, event: PointerEvent) {
  @pointers.cancel(event)
  if not @is_bystander(event) { @owner = none }
}

// A mouse isn't lifted until its last button comes up, but the hand opens with the main one.
pub fn Cursor.release_button(edit self, event: PointerEvent) {
  if event.button == 0 and edit @owner is some(seen) { seen.is_pressed = false }
}

// The browser's menu swallows the end of the click that opened it. A finger that's held still asks
// for the menu too, and keeps its hold.
pub fn Cursor.open_menu(edit self, event: PointerEvent) {
  if not event.touch { (@owner, @pointers) = (none, Pointers()) }
}

// The hand will turn up where the pointer is, without rubbing its way there.
pub fn Cursor.jump(edit self) { @stroke += 1 }

// Returns this frame's hand.
pub fn Cursor.next_touch(edit self, camera: Camera2d, window: Vec2, size: F32) -> Touch? {
  if @last_camera != camera { @jump() }
  @last_camera = camera
  (seen, at) = (try @owner, try @point(camera, window))
  Touch { at, is_pressed: seen.is_pressed, size, stroke: @stroke }
}

// Whether some other pointer is pressing the hand down.
fn Cursor.is_bystander(self, event: PointerEvent) -> Bool {
  @owner is some(seen) and seen.is_pressed and seen.id != event.id
}

fn Cursor.follow(edit self, event: PointerEvent, is_pressed: Bool) {
  if @owner?.id != event.id { @jump() }
  @owner = if @pointers.count() > 1 {
    none
  } else {
    Owner { id: event.id, at: place_of(event), is_pressed, is_finger: event.touch }
  }
}
