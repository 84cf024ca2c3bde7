// What the visitor is doing. One pointer is the warm hand, and two fingers, the wheel, the middle
// button or the keys move the view. While Read is on, the pointer is a cold glass, and drags the
// view.
import shading { Camera2d, Vec2, vec2 }
import extra/gestures { Motion, Pointers }
import extra/zoomable/zoom { Zoom }
import ./house/hand { Touch, palm_radius }
import ./house/pipework { is_near_stopcock }
import ./lens
import ./rules/warmth { Warmth }

// A new finger may be the first of a pinch, so it waits this long before it becomes the hand. Times
// are in milliseconds of real time.
const pinch_wait = 150.0

// What it rubbed meanwhile is then warm for this long, since rime and icicles take time to melt.
const afterglow = 100.0

// How far a click on the stopcock may stray from where it began, in the house's units.
const click_slack = 3

data Wait { until: F64, rubbed: List<Warmth> }

// `at` is in pixels from the canvas's top left corner, which stays put when Read makes it smaller.
data Cursor { id: Int, at: Vec2, is_pressed: Bool, wait: Wait? = none }

// When Read was switched on, and where the cursor was.
data Pause { since: F64, at: Vec2? }

// A press that can still turn the stopcock: where in the house it began, and the view that it had.
data Turning { id: Int, from: Vec2, view: Camera2d, window: Vec2 }

// `stroke` goes up for each new pointer, and whenever the camera has moved since the last frame.
// `rubbed` is from the waits that have ended with no pinch, and is warm until `cools_at`.
// `has_turned` is whether the clicks since the last frame have left the stopcock the other way.
pub type Controls {
  pub readonly framing: Zoom = Zoom(),
  cursor: Cursor? = none,
  pointers: Pointers = Pointers(),
  stroke: Int = 0,
  last_camera: Camera2d? = none,
  rubbed: List<Warmth> = [],
  cools_at: F64 = 0.0,
  pause: Pause? = none,
  turning: Turning? = none,
  pub readonly has_turned: Bool = false,
}
  // A turning press began at the stopcock, and doesn't outlast a pan, a zoom or a look at Read.
  claim if @turning is some(begun) {
    is_near_stopcock(begun.from)
      and is_same(begun.view, lens.camera(@framing, begun.window))
      and @pause is none
  }

// With `identical`, a proof needn't show that a camera has no NaN.
spec fn is_same(a: Camera2d, b: Camera2d) -> Bool { identical(a, b) or a == b }

pub fn Controls.new() -> Controls { Controls {} }

pub fn Controls.is_reading(self) -> Bool { @pause is not none }

// A finger that's still waiting is interrupted, and what's already warm keeps the time that it had
// left.
pub fn Controls.switch_reading(edit self, now: F64) {
  @catch_up(now)
  @forget_wait()
  @turning = none
  if @pause.take() is some(pause) {
    @cools_at += now - pause.since
    if @cursor?.at != pause.at { @stroke += 1 }
  } else {
    @pause = Pause { since: now, at: @cursor?.at }
  }
}

pub fn Controls.press(edit self, event: PointerEvent) {
  claim if @turning is some(begun) {
    begun.id == event.id and identical(point_of(event, @framing), some(begun.from))
  }

  @catch_up(event.time_stamp)
  @pointers.press(event)
  @follow(event, event.button == 0)
  @turning = if @is_reading() { none } else { turning_begun_by(event, @framing) }
  if event.touch and edit @cursor is some(finger) {
    finger.wait = Wait { until: event.time_stamp + pinch_wait, rubbed: [] }
    finger.rub_to(event, @framing)
  }
}

pub fn Controls.move(edit self, event: PointerEvent) {
  // A turning press keeps its start, and doesn't outlast a stray move of its pointer.
  claim @turning is none or identical(@turning, old @turning)
  claim if @turning is some(begun) and begun.id == event.id {
    point_of(event, old @framing) is some(point) and (point - begun.from).length() <= 3
  }

  if @turning is some(begun) and begun.id == event.id and not begun.allows(event, @framing) {
    @turning = none
  }

  if @is_bystander(event) { return }

  // A mouse's release can be lost, but each of its moves says whether a button is down.
  if not event.touch and event.pressure == 0.0 {
    @pointers.cancel(event)
    if @cursor?.is_pressed == true { @cursor = none }
  }

  is_pressed = @cursor?.is_pressed == true
  if @pointers.move(event) is some(motion) and (@is_reading() or not is_pressed) {
    @shift_view(motion, window_of(event))
  }

  // A finger that has been in a pinch has no cursor, and doesn't get it back.
  if not event.touch {
    @follow(event, is_pressed)
  } else if edit @cursor is some(finger) and finger.id == event.id {
    finger.rub_to(event, @framing)
  }
}

// A mouse goes on hovering when it's let go, but a finger has gone. Returns the point of the world
// that was clicked or tapped, unless it was a drag or a pinch.
pub fn Controls.lift(edit self, event: PointerEvent) -> ignorable Vec2? {
  claim (@has_turned != old @has_turned)
    == (result is some(clicked)
      and is_near_stopcock(clicked)
      and not @is_reading()
      and old @turning is some(begun)
      and (clicked - begun.from).length() <= 3
      and begun.fits(window_of(event)))

  is_click = @turning.take() is some(begun) and begun.allows(event, @framing)
  is_tap = @pointers.lift(event) and event.button == 0
  if event.touch {
    @end_wait(event.time_stamp)
    @cursor = none
  } else {
    @follow(event, false)
  }

  if not is_tap { return none }
  point = try point_of(event, @framing)
  if is_click and is_near_stopcock(point) { @has_turned = not @has_turned }
  point
}

fn turning_begun_by(event: PointerEvent, framing: Zoom) -> Turning? {
  (from, window) = (try point_of(event, framing), window_of(event))
  if not is_near_stopcock(from) { return none }
  Turning { id: event.id, from, view: lens.camera(framing, window), window }
}

fn Turning.allows(self, event: PointerEvent, framing: Zoom) -> Bool {
  point = point_of(event, framing) else return false
  (point - @from).length() <= click_slack and @fits(window_of(event))
}

// Whether the canvas is still the same size. A frame only knows that to the nearest pixel.
fn Turning.fits(self, window: Vec2) -> Bool { (window - @window).length() < 1 }

// Returns whether this frame has to turn the stopcock.
pub fn Controls.take_turn(edit self) -> Bool {
  claim result == old @has_turned and not @has_turned

  replace(edit @has_turned, false)
}

pub fn Controls.leave(edit self, event: PointerEvent) {
  @catch_up(event.time_stamp)
  @pointers.cancel(event)
  if not @is_bystander(event) { @cursor = none }
}

// A mouse isn't lifted until its last button comes up, but the hand opens with the main one.
pub fn Controls.release_button(edit self, event: PointerEvent) {
  if event.button == 0 and edit @cursor is some(seen) { seen.is_pressed = false }
}

// The browser's menu swallows the end of the click that opened it. A finger that's held still asks
// for the menu too, and keeps its hold.
pub fn Controls.open_menu(edit self, event: PointerEvent) {
  if not event.touch { (@cursor, @pointers) = (none, Pointers()) }
}

// Whether some other pointer is pressing the hand down.
fn Controls.is_bystander(self, event: PointerEvent) -> Bool {
  @cursor is some(seen) and seen.is_pressed and seen.id != event.id
}

fn Controls.follow(edit self, event: PointerEvent, is_pressed: Bool) {
  at = place_of(event)
  if @cursor?.id != event.id { @stroke += 1 }
  @cursor = if @pointers.count() > 1 { none } else { Cursor { id: event.id, at, is_pressed } }
}

fn Cursor.rub_to(edit self, event: PointerEvent, framing: Zoom) {
  window = window_of(event)
  camera = lens.camera(framing, window)
  from = lens.point_under(camera, @at / window)
  @at = place_of(event)
  if lens.point_under(camera, @at / window) is some(to) and edit @wait is some(wait) {
    wait.rubbed.push(Warmth { from: from else to, to, radius: palm_radius * hand_size(framing) })
  }
}

fn Controls.catch_up(edit self, now: F64) {
  if @cursor?.wait is some(wait) and now > wait.until { @end_wait(now) }
}

fn Controls.end_wait(edit self, now: F64) {
  if edit @cursor is some(finger) and finger.wait.take() is some(wait) and @pause is none {
    @rubbed += wait.rubbed
    @cools_at = now + afterglow
  }
}

fn hand_size(framing: Zoom) -> F32 { 1 / F32(framing.scale).sqrt() }

fn place_of(event: PointerEvent) -> Vec2 { vec2(F32(event.x), F32(event.y)) }

// The point of the world that an event is over.
fn point_of(event: PointerEvent, framing: Zoom) -> Vec2? {
  lens.point_under(lens.camera(framing, window_of(event)), place_of(event) / window_of(event))
}

// The size of the canvas.
fn window_of(event: PointerEvent) -> Vec2 {
  vec2(F32(max(event.width, 1.0)), F32(max(event.height, 1.0)))
}

pub fn Controls.shift_view(edit self, motion: Motion, window: Vec2) {
  claim @turning is none or identical(@turning, old @turning)

  lens.follow(edit @framing, motion, window)
  if @turning is some(begun) and begun.view != lens.camera(@framing, begun.window) {
    @turning = none
  }
}

// Returns this frame's hand, and the patches that a finger has left warm after its wait.
pub fn Controls.next_frame(
  edit self,
  camera: Camera2d,
  window: Vec2,
  now: F64,
) -> (Touch?, List<Warmth>) {
  @catch_up(now)
  if @turning is some(begun) and not begun.fits(window) { @turning = none }
  rubbed = @rubbed
  if now >= @cools_at { @rubbed = [] }
  (@touch(camera, window), rubbed)
}

// The hand will turn up wherever the pointer now is, having melted or turned nothing on its way.
pub fn Controls.forget_rubs(edit self) {
  (@rubbed, @has_turned) = ([], false)
  @stroke += 1
  @forget_wait()
}

fn Controls.forget_wait(edit self) {
  if edit @cursor is some(finger) and edit finger.wait is some(wait) { wait.rubbed = [] }
}

// The point of the world that's under the pointer.
pub fn Controls.point(self, camera: Camera2d, window: Vec2) -> Vec2? {
  lens.point_under(camera, (try @cursor).at / window)
}

fn Controls.touch(edit self, camera: Camera2d, window: Vec2) -> Touch? {
  if @last_camera != camera { @stroke += 1 }
  @last_camera = camera
  seen = try @cursor
  if seen.wait is not none { return none }
  at = try @point(camera, window)
  Touch { at, is_pressed: seen.is_pressed, size: hand_size(@framing), stroke: @stroke }
}
