// A new finger may be the first of a pinch, so it waits before it becomes the hand. If no pinch
// comes, what it rubbed meanwhile has an afterglow. Times are in milliseconds of real time.
import shading { Vec2 }
import extra/zoomable/zoom { Zoom }
import ../house/hand { palm_radius }
import ../lens
import ../rules/warmth { Warmth }
import ./events { place_of, window_of }

const pinch_wait = 150.0

// Rime and icicles take time to melt.
const afterglow = 100.0

// `at` is the finger's place on the canvas.
data Wait { id: Int, at: Vec2, until: F64, rubbed: List<Warmth> = [] }

// `glowing` is from the waits that have ended with no pinch, and is warm until `cools_at`.
pub type Finger { wait: Wait? = none, glowing: List<Warmth> = [], cools_at: F64 = 0.0 }

pub fn Finger.new() -> Finger { Finger {} }

pub fn Finger.is_waiting(self) -> Bool { @wait is not none }

pub fn Finger.land(edit self, event: PointerEvent, framing: Zoom) {
  @wait = Wait { id: event.id, at: place_of(event), until: event.time_stamp + pinch_wait }
  @rub_to(event, framing)
}

pub fn Finger.rub_to(edit self, event: PointerEvent, framing: Zoom) {
  edit wait = @wait else return
  if wait.id != event.id { return }
  window = window_of(event)
  camera = lens.camera(framing, window)
  from = lens.point_under(camera, wait.at / window)
  wait.at = place_of(event)
  to = lens.point_under(camera, wait.at / window) else return
  wait.rubbed.push(Warmth { from: from else to, to, radius: palm_radius * lens.hand_size(framing) })
}

// Ends a wait whose time is up. Frames may be far apart, so an event can be the first to see that.
pub fn Finger.catch_up(edit self, now: F64, is_reading: Bool) {
  if @wait is some(wait) and now > wait.until { @end_wait(now, is_reading) }
}

// No pinch came. Read's glass is cold, and leaves no afterglow.
pub fn Finger.end_wait(edit self, now: F64, is_reading: Bool) {
  if @wait.take() is some(wait) and not is_reading {
    @glowing += wait.rubbed
    @cools_at = now + afterglow
  }
}

// The finger won't become the hand after all, and what it has rubbed never melts.
pub fn Finger.give_up(edit self) { @wait = none }

// It goes on waiting, but what it has rubbed so far never melts.
pub fn Finger.forget_rubs(edit self) {
  if edit @wait is some(wait) { wait.rubbed = [] }
}

// Returns this frame's warm patches. Each gets one frame at least, however late that is.
pub fn Finger.next_afterglow(edit self, now: F64) -> List<Warmth> {
  patches = @glowing
  if now >= @cools_at { @forget_afterglow() }
  patches
}

pub fn Finger.prolong_afterglow(edit self, time: F64) { @cools_at += time }

pub fn Finger.forget_afterglow(edit self) { @glowing = [] }
