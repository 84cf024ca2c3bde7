// What the visitor is doing. One pointer is the warm hand, and two fingers, the wheel, the middle
// button or the keys move the view. While Read is on, the pointer is a cold glass, and drags the
// view. This file has Read's pause, and passes each event on to the three jobs in controls/.
import shading { Camera2d, Vec2 }
import extra/gestures { Motion }
import extra/zoomable/zoom { Zoom }
import ./controls/click { StopcockClick }
import ./controls/cursor { Cursor }
import ./controls/events { point_of, window_of }
import ./controls/finger { Finger }
import ./house/hand { Touch }
import ./lens
import ./reading { Reading }
import ./rules/warmth { Warmth }

// Read is on for just as long as there's a pause. It has the time when that began and where the
// cursor was, and from its first frame on, it has what's being read.
data Pause { since: F64, at: Vec2?, reading: Reading? = none }

pub type Controls {
  pub readonly framing: Zoom = Zoom(),
  pub readonly cursor: Cursor = Cursor(),
  pub readonly stopcock: StopcockClick = StopcockClick(),
  finger: Finger = Finger(),
  pause: Pause? = none,
}
  claim click.has_kept_view(@stopcock, @framing, @pause is not none)
  // A finger waits only for as long as it has the cursor.
  claim @cursor.is_finger() or not @finger.is_waiting()

pub fn Controls.new() -> Controls { Controls {} }

pub fn Controls.is_reading(self) -> Bool { @pause is not none }

pub fn Controls.reading(self) -> edit Reading? { (try @pause).reading }

pub fn Controls.begin_reading(edit self, take opened: Reading) {
  if edit @pause is some(pause) { pause.reading = opened }
}

// A finger that's still waiting is interrupted, and what's already warm keeps the time that it had
// left.
pub fn Controls.switch_reading(edit self, now: F64) {
  @finger.catch_up(now, @is_reading())
  @finger.forget_rubs()
  @stopcock.cancel()
  if @pause.take() is some(pause) {
    @finger.prolong_afterglow(now - pause.since)
    if @cursor.place() != pause.at { @cursor.jump() }
  } else {
    @pause = Pause { since: now, at: @cursor.place() }
  }
}

pub fn Controls.press(edit self, event: PointerEvent) {
  claim click.starts_at(@stopcock, event, @framing)

  if not @is_reading() { @stopcock.press(event, @framing) }
  @finger.catch_up(event.time_stamp, @is_reading())
  @cursor.press(event)
  if @cursor.is_finger() { @finger.land(event, @framing) } else { @finger.give_up() }
}

pub fn Controls.move(edit self, event: PointerEvent) {
  claim click.keeps_start(old @stopcock, @stopcock)
  claim click.stays_close(@stopcock, event, old @framing)

  @stopcock.move(event, @framing)
  motion = @cursor.move(event, is_glass: @is_reading())
  if not @cursor.is_finger() { @finger.give_up() }
  if motion is some(asked) { @shift_view(asked, window_of(event)) }
  @finger.rub_to(event, @framing)
}

// Returns the point of the world that was clicked or tapped, unless it was a drag or a pinch.
pub fn Controls.lift(edit self, event: PointerEvent) -> ignorable Vec2? {
  claim (@stopcock.has_turned != old @stopcock.has_turned)
    == (click.is_completed_at(old @stopcock, result, window_of(event)) and not @is_reading())

  if event.touch { @finger.end_wait(event.time_stamp, @is_reading()) } else { @finger.give_up() }
  clicked = if @cursor.lift(event) { point_of(event, @framing) } else { none }
  @stopcock.lift(clicked, window_of(event))
  clicked
}

pub fn Controls.leave(edit self, event: PointerEvent) {
  @finger.catch_up(event.time_stamp, @is_reading())
  @cursor.leave(event)
  if not @cursor.is_finger() { @finger.give_up() }
}

pub fn Controls.release_button(edit self, event: PointerEvent) { @cursor.release_button(event) }

pub fn Controls.open_menu(edit self, event: PointerEvent) {
  @cursor.open_menu(event)
  if not @cursor.is_finger() { @finger.give_up() }
}

pub fn Controls.shift_view(edit self, motion: Motion, window: Vec2) {
  claim click.keeps_start(old @stopcock, @stopcock)

  lens.follow(edit @framing, motion, window)
  @stopcock.cancel_if_reframed(@framing)
}

// Returns whether this frame has to turn the stopcock.
pub fn Controls.take_turn(edit self) -> Bool {
  claim result == old @stopcock.has_turned and not @stopcock.has_turned

  @stopcock.take_turn()
}

// Returns this frame's hand, and the patches that a finger has left warm after its wait.
pub fn Controls.next_frame(
  edit self,
  camera: Camera2d,
  window: Vec2,
  now: F64,
) -> (Touch?, List<Warmth>) {
  @stopcock.cancel_if_resized(window)
  @finger.catch_up(now, @is_reading())
  touch = @cursor.next_touch(camera, window, lens.hand_size(@framing))
  (if @finger.is_waiting() { none } else { touch }, @finger.next_afterglow(now))
}

// Forgets what was done while there was no picture. The hand will turn up wherever the pointer now
// is, having melted or turned nothing on its way.
pub fn Controls.forget_unseen(edit self) {
  @stopcock.forget_turn()
  @finger.forget_rubs()
  @finger.forget_afterglow()
  @cursor.jump()
}
