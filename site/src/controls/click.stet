// The click or tap that turns the stopcock. A press turns it as it lifts, if it begins and ends
// near the stopcock, never strays far from where it began, and the view keeps still meanwhile.
// Switching Read moves the view, and no press counts while that's on.
import shading { Camera2d, Vec2 }
import extra/zoomable/zoom { Zoom }
import ../house/pipework { is_near_stopcock }
import ../lens
import ./events { point_of, window_of }

// How far a press may stray, in the house's units.
const slack = 3

// A press that can still turn the stopcock: where in the house it began, and the view that it had.
data Press { id: Int, from: Vec2, view: Camera2d, window: Vec2 }

// `has_turned` is whether the clicks since the last frame have left the stopcock the other way.
pub type StopcockClick { pending: Press? = none, pub readonly has_turned: Bool = false }
  claim if @pending is some(begun) { is_near_stopcock(begun.from) }

pub fn StopcockClick.new() -> StopcockClick { StopcockClick {} }

pub fn StopcockClick.press(edit self, event: PointerEvent, framing: Zoom) {
  window = window_of(event)
  @pending = if point_of(event, framing) is some(from) and is_near_stopcock(from) {
    Press { id: event.id, from, view: lens.camera(framing, window), window }
  } else {
    none
  }
}

pub fn StopcockClick.move(edit self, event: PointerEvent, framing: Zoom) {
  begun = @pending else return
  if begun.id != event.id { return }
  has_stayed = point_of(event, framing) is some(point) and begun.allows(point, window_of(event))
  if not has_stayed { @cancel() }
}

// `clicked` is where the pointer lifted, or none if that ended a drag or a pinch.
pub fn StopcockClick.lift(edit self, clicked: Vec2?, window: Vec2) {
  (some(begun), some(point)) = (@pending.take(), clicked) else return
  if is_near_stopcock(point) and begun.allows(point, window) { @has_turned = not @has_turned }
}

// A key or a wheel that can't move the view any farther doesn't spoil a click.
pub fn StopcockClick.cancel_if_reframed(edit self, framing: Zoom) {
  if @pending is some(begun) and begun.view != lens.camera(framing, begun.window) { @cancel() }
}

pub fn StopcockClick.cancel_if_resized(edit self, window: Vec2) {
  if @pending is some(begun) and not begun.fits(window) { @cancel() }
}

pub fn StopcockClick.cancel(edit self) { @pending = none }

// Returns whether the stopcock has to be turned.
pub fn StopcockClick.take_turn(edit self) -> Bool { replace(edit @has_turned, false) }

pub fn StopcockClick.forget_turn(edit self) { @has_turned = false }

fn Press.allows(self, point: Vec2, window: Vec2) -> Bool {
  (point - @from).length() <= slack and @fits(window)
}

// Whether the canvas is still the same size. A frame only knows that to the nearest pixel.
fn Press.fits(self, window: Vec2) -> Bool { (window - @window).length() < 1 }

// The rest is the rule again, for the claims in controls.stet. Those are made where the page's
// events come in, so they also prove that the events are passed on.

// A pending press doesn't outlast a pan, a zoom or a look at Read. With `identical`, a proof
// needn't show that a camera has no NaN.
pub spec fn has_kept_view(click: StopcockClick, framing: Zoom, is_reading: Bool) -> Bool {
  begun = click.pending else return true
  view = lens.camera(framing, begun.window)
  (identical(begun.view, view) or begun.view == view) and not is_reading
}

pub spec fn starts_at(click: StopcockClick, event: PointerEvent, framing: Zoom) -> Bool {
  begun = click.pending else return true
  begun.id == event.id and identical(point_of(event, framing), some(begun.from))
}

pub spec fn keeps_start(was: StopcockClick, click: StopcockClick) -> Bool {
  click.pending is none or identical(click.pending, was.pending)
}

// A pending press doesn't outlast a stray move of its own pointer.
pub spec fn stays_close(click: StopcockClick, event: PointerEvent, framing: Zoom) -> Bool {
  begun = click.pending else return true
  begun.id != event.id
    or (point_of(event, framing) is some(point) and (point - begun.from).length() <= 3)
}

pub spec fn is_completed_at(click: StopcockClick, clicked: Vec2?, window: Vec2) -> Bool {
  (some(begun), some(point)) = (click.pending, clicked) else return false
  is_near_stopcock(point) and (point - begun.from).length() <= 3 and begun.fits(window)
}
