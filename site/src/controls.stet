// What the visitor is doing. One pointer is the warm hand, and two fingers, the wheel, the middle
// button or the keys move the view. While Read is on, the pointer is a cold glass, and drags the
// view.
import shading { Camera2d, Vec2 }
import extra/gestures { Motion, Pointers }
import extra/zoomable/zoom { Zoom }
import ./controls/click { StopcockClick }
import ./controls/events { place_of, point_of, window_of }
import ./house/hand { Touch, palm_radius }
import ./lens
import ./rules/warmth { Warmth }

// A new finger may be the first of a pinch, so it waits this long before it becomes the hand. Times
// are in milliseconds of real time.
const pinch_wait = 150.0

// What it rubbed meanwhile is then warm for this long, since rime and icicles take time to melt.
const afterglow = 100.0

data Wait { until: F64, rubbed: List<Warmth> }

// `at` is in pixels from the canvas's top left corner, which stays put when Read makes it smaller.
data Cursor { id: Int, at: Vec2, is_pressed: Bool, wait: Wait? = none }

// When Read was switched on, and where the cursor was.
data Pause { since: F64, at: Vec2? }

// `stroke` goes up for each new pointer, and whenever the camera has moved since the last frame.
// `rubbed` is from the waits that have ended with no pinch, and is warm until `cools_at`.
pub type Controls {
  pub readonly framing: Zoom = Zoom(),
  cursor: Cursor? = none,
  pointers: Pointers = Pointers(),
  stroke: Int = 0,
  last_camera: Camera2d? = none,
  rubbed: List<Warmth> = [],
  cools_at: F64 = 0.0,
  pause: Pause? = none,
  pub readonly stopcock: StopcockClick = StopcockClick(),
}
  claim click.has_kept_view(@stopcock, @framing, @pause is not none)

pub fn Controls.new() -> Controls { Controls {} }

pub fn Controls.is_reading(self) -> Bool { @pause is not none }

// A finger that's still waiting is interrupted, and what's already warm keeps the time that it had
// left.
pub fn Controls.switch_reading(edit self, now: F64) {
  @catch_up(now)
  @forget_wait()
  @stopcock.cancel()
  if @pause.take() is some(pause) {
    @cools_at += now - pause.since
    if @cursor?.at != pause.at { @stroke += 1 }
  } else {
    @pause = Pause { since: now, at: @cursor?.at }
  }
}

pub fn Controls.press(edit self, event: PointerEvent) {
  claim click.starts_at(@stopcock, event, @framing)

  @catch_up(event.time_stamp)
  @pointers.press(event)
  @follow(event, event.button == 0)
  if not @is_reading() { @stopcock.press(event, @framing) }
  if event.touch and edit @cursor is some(finger) {
    finger.wait = Wait { until: event.time_stamp + pinch_wait, rubbed: [] }
    finger.rub_to(event, @framing)
  }
}

pub fn Controls.move(edit self, event: PointerEvent) {
  claim click.keeps_start(old @stopcock, @stopcock)
  claim click.stays_close(@stopcock, event, old @framing)

  @stopcock.move(event, @framing)
  if @is_bystander(event) { return }

  // A mouse's release can be lost, but each of its moves says whether a button is down.
  if not event.touch and event.pressure == 0.0 {
    @pointers.cancel(event)
    if @cursor?.is_pressed == true { @cursor = none }
  }

  is_pressed = @cursor?.is_pressed == true
  if @pointers.move(event) is some(motion) and (@is_reading() or not is_pressed) {
    @shift_view(motion, window_of(event))
  }

  // A finger that has been in a pinch has no cursor, and doesn't get it back.
  if not event.touch {
    @follow(event, is_pressed)
  } else if edit @cursor is some(finger) and finger.id == event.id {
    finger.rub_to(event, @framing)
  }
}

// A mouse goes on hovering when it's let go, but a finger has gone. Returns the point of the world
// that was clicked or tapped, unless it was a drag or a pinch.
pub fn Controls.lift(edit self, event: PointerEvent) -> ignorable Vec2? {
  claim (@stopcock.has_turned != old @stopcock.has_turned)
    == (click.is_completed_at(old @stopcock, result, window_of(event)) and not @is_reading())

  went_nowhere = @pointers.lift(event)
  if event.touch {
    @end_wait(event.time_stamp)
    @cursor = none
  } else {
    @follow(event, false)
  }

  clicked = if went_nowhere and event.button == 0 { point_of(event, @framing) } else { none }
  @stopcock.lift(clicked, window_of(event))
  clicked
}

// Returns whether this frame has to turn the stopcock.
pub fn Controls.take_turn(edit self) -> Bool {
  claim result == old @stopcock.has_turned and not @stopcock.has_turned

  @stopcock.take_turn()
}

pub fn Controls.leave(edit self, event: PointerEvent) {
  @catch_up(event.time_stamp)
  @pointers.cancel(event)
  if not @is_bystander(event) { @cursor = none }
}

// A mouse isn't lifted until its last button comes up, but the hand opens with the main one.
pub fn Controls.release_button(edit self, event: PointerEvent) {
  if event.button == 0 and edit @cursor is some(seen) { seen.is_pressed = false }
}

// The browser's menu swallows the end of the click that opened it. A finger that's held still asks
// for the menu too, and keeps its hold.
pub fn Controls.open_menu(edit self, event: PointerEvent) {
  if not event.touch { (@cursor, @pointers) = (none, Pointers()) }
}

// Whether some other pointer is pressing the hand down.
fn Controls.is_bystander(self, event: PointerEvent) -> Bool {
  @cursor is some(seen) and seen.is_pressed and seen.id != event.id
}

fn Controls.follow(edit self, event: PointerEvent, is_pressed: Bool) {
  at = place_of(event)
  if @cursor?.id != event.id { @stroke += 1 }
  @cursor = if @pointers.count() > 1 { none } else { Cursor { id: event.id, at, is_pressed } }
}

fn Cursor.rub_to(edit self, event: PointerEvent, framing: Zoom) {
  window = window_of(event)
  camera = lens.camera(framing, window)
  from = lens.point_under(camera, @at / window)
  @at = place_of(event)
  if lens.point_under(camera, @at / window) is some(to) and edit @wait is some(wait) {
    wait.rubbed.push(Warmth { from: from else to, to, radius: palm_radius * hand_size(framing) })
  }
}

fn Controls.catch_up(edit self, now: F64) {
  if @cursor?.wait is some(wait) and now > wait.until { @end_wait(now) }
}

fn Controls.end_wait(edit self, now: F64) {
  if edit @cursor is some(finger) and finger.wait.take() is some(wait) and @pause is none {
    @rubbed += wait.rubbed
    @cools_at = now + afterglow
  }
}

fn hand_size(framing: Zoom) -> F32 { 1 / F32(framing.scale).sqrt() }

pub fn Controls.shift_view(edit self, motion: Motion, window: Vec2) {
  claim click.keeps_start(old @stopcock, @stopcock)

  lens.follow(edit @framing, motion, window)
  @stopcock.cancel_if_reframed(@framing)
}

// Returns this frame's hand, and the patches that a finger has left warm after its wait.
pub fn Controls.next_frame(
  edit self,
  camera: Camera2d,
  window: Vec2,
  now: F64,
) -> (Touch?, List<Warmth>) {
  @catch_up(now)
  @stopcock.cancel_if_resized(window)
  rubbed = @rubbed
  if now >= @cools_at { @rubbed = [] }
  (@touch(camera, window), rubbed)
}

// Forgets what was done while there was no picture. The hand will turn up wherever the pointer now
// is, having melted or turned nothing on its way.
pub fn Controls.forget_unseen(edit self) {
  @stopcock.forget_turn()
  @rubbed = []
  @stroke += 1
  @forget_wait()
}

fn Controls.forget_wait(edit self) {
  if edit @cursor is some(finger) and edit finger.wait is some(wait) { wait.rubbed = [] }
}

// The point of the world that's under the pointer.
pub fn Controls.point(self, camera: Camera2d, window: Vec2) -> Vec2? {
  lens.point_under(camera, (try @cursor).at / window)
}

fn Controls.touch(edit self, camera: Camera2d, window: Vec2) -> Touch? {
  if @last_camera != camera { @stroke += 1 }
  @last_camera = camera
  seen = try @cursor
  if seen.wait is not none { return none }
  at = try @point(camera, window)
  Touch { at, is_pressed: seen.is_pressed, size: hand_size(@framing), stroke: @stroke }
}
