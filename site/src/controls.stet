// What the visitor is doing. One pointer is the warm hand, and two fingers, the wheel, the middle
// button or the keys move the view. While Read is on, the pointer is a cold glass, and drags the
// view.
import shading { Camera2d, Vec2 }
import extra/gestures { Motion, Pointers }
import extra/zoomable/zoom { Zoom }
import ./controls/click { StopcockClick }
import ./controls/events { place_of, point_of, window_of }
import ./controls/finger { Finger }
import ./house/hand { Touch }
import ./lens
import ./rules/warmth { Warmth }

// `at` is in pixels from the canvas's top left corner, which stays put when Read makes it smaller.
data Cursor { id: Int, at: Vec2, is_pressed: Bool }

// When Read was switched on, and where the cursor was.
data Pause { since: F64, at: Vec2? }

// `stroke` goes up for each new pointer, and whenever the camera has moved since the last frame.
pub type Controls {
  pub readonly framing: Zoom = Zoom(),
  cursor: Cursor? = none,
  pointers: Pointers = Pointers(),
  stroke: Int = 0,
  last_camera: Camera2d? = none,
  finger: Finger = Finger(),
  pause: Pause? = none,
  pub readonly stopcock: StopcockClick = StopcockClick(),
}
  claim click.has_kept_view(@stopcock, @framing, @pause is not none)

pub fn Controls.new() -> Controls { Controls {} }

pub fn Controls.is_reading(self) -> Bool { @pause is not none }

// A finger that's still waiting is interrupted, and what's already warm keeps the time that it had
// left.
pub fn Controls.switch_reading(edit self, now: F64) {
  @finger.catch_up(now, @is_reading())
  @finger.forget_rubs()
  @stopcock.cancel()
  if @pause.take() is some(pause) {
    @finger.prolong_afterglow(now - pause.since)
    if @cursor?.at != pause.at { @stroke += 1 }
  } else {
    @pause = Pause { since: now, at: @cursor?.at }
  }
}

pub fn Controls.press(edit self, event: PointerEvent) {
  claim click.starts_at(@stopcock, event, @framing)

  @finger.catch_up(event.time_stamp, @is_reading())
  @pointers.press(event)
  @follow(event, event.button == 0)
  if not @is_reading() { @stopcock.press(event, @framing) }
  if event.touch and @cursor is not none { @finger.land(event, @framing) }
}

pub fn Controls.move(edit self, event: PointerEvent) {
  claim click.keeps_start(old @stopcock, @stopcock)
  claim click.stays_close(@stopcock, event, old @framing)

  @stopcock.move(event, @framing)
  if @is_bystander(event) { return }

  // A mouse's release can be lost, but each of its moves says whether a button is down.
  if not event.touch and event.pressure == 0.0 {
    @pointers.cancel(event)
    if @cursor?.is_pressed == true { @cursor = none }
  }

  is_pressed = @cursor?.is_pressed == true
  if @pointers.move(event) is some(motion) and (@is_reading() or not is_pressed) {
    @shift_view(motion, window_of(event))
  }

  // A finger that has been in a pinch has no cursor, and doesn't get it back.
  if not event.touch {
    @follow(event, is_pressed)
  } else if edit @cursor is some(seen) and seen.id == event.id {
    seen.at = place_of(event)
    @finger.rub_to(event, @framing)
  }
}

// A mouse goes on hovering when it's let go, but a finger has gone. Returns the point of the world
// that was clicked or tapped, unless it was a drag or a pinch.
pub fn Controls.lift(edit self, event: PointerEvent) -> ignorable Vec2? {
  claim (@stopcock.has_turned != old @stopcock.has_turned)
    == (click.is_completed_at(old @stopcock, result, window_of(event)) and not @is_reading())

  went_nowhere = @pointers.lift(event)
  if event.touch {
    @finger.end_wait(event.time_stamp, @is_reading())
    @cursor = none
  } else {
    @follow(event, false)
  }

  clicked = if went_nowhere and event.button == 0 { point_of(event, @framing) } else { none }
  @stopcock.lift(clicked, window_of(event))
  clicked
}

// Returns whether this frame has to turn the stopcock.
pub fn Controls.take_turn(edit self) -> Bool {
  claim result == old @stopcock.has_turned and not @stopcock.has_turned

  @stopcock.take_turn()
}

pub fn Controls.leave(edit self, event: PointerEvent) {
  @finger.catch_up(event.time_stamp, @is_reading())
  @pointers.cancel(event)
  if @is_bystander(event) { return }
  @cursor = none
  @finger.give_up()
}

// A mouse isn't lifted until its last button comes up, but the hand opens with the main one.
pub fn Controls.release_button(edit self, event: PointerEvent) {
  if event.button == 0 and edit @cursor is some(seen) { seen.is_pressed = false }
}

// The browser's menu swallows the end of the click that opened it. A finger that's held still asks
// for the menu too, and keeps its hold.
pub fn Controls.open_menu(edit self, event: PointerEvent) {
  if event.touch { return }
  (@cursor, @pointers) = (none, Pointers())
  @finger.give_up()
}

// Whether some other pointer is pressing the hand down.
fn Controls.is_bystander(self, event: PointerEvent) -> Bool {
  @cursor is some(seen) and seen.is_pressed and seen.id != event.id
}

fn Controls.follow(edit self, event: PointerEvent, is_pressed: Bool) {
  @finger.give_up()
  at = place_of(event)
  if @cursor?.id != event.id { @stroke += 1 }
  @cursor = if @pointers.count() > 1 { none } else { Cursor { id: event.id, at, is_pressed } }
}

pub fn Controls.shift_view(edit self, motion: Motion, window: Vec2) {
  claim click.keeps_start(old @stopcock, @stopcock)

  lens.follow(edit @framing, motion, window)
  @stopcock.cancel_if_reframed(@framing)
}

// Returns this frame's hand, and the patches that a finger has left warm after its wait.
pub fn Controls.next_frame(
  edit self,
  camera: Camera2d,
  window: Vec2,
  now: F64,
) -> (Touch?, List<Warmth>) {
  @finger.catch_up(now, @is_reading())
  @stopcock.cancel_if_resized(window)
  (@touch(camera, window), @finger.next_afterglow(now))
}

// Forgets what was done while there was no picture. The hand will turn up wherever the pointer now
// is, having melted or turned nothing on its way.
pub fn Controls.forget_unseen(edit self) {
  @stopcock.forget_turn()
  @finger.forget_afterglow()
  @stroke += 1
  @finger.forget_rubs()
}

// The point of the world that's under the pointer.
pub fn Controls.point(self, camera: Camera2d, window: Vec2) -> Vec2? {
  lens.point_under(camera, (try @cursor).at / window)
}

fn Controls.touch(edit self, camera: Camera2d, window: Vec2) -> Touch? {
  if @last_camera != camera { @stroke += 1 }
  @last_camera = camera
  seen = try @cursor
  if @finger.is_waiting() { return none }
  at = try @point(camera, window)
  Touch { at, is_pressed: seen.is_pressed, size: lens.hand_size(@framing), stroke: @stroke }
}
