// Steps for the tests of the controls, which need no browser.
import shading { Vec2 }
import extra/gestures { Motion }
import extra/zoomable/zoom { Zoom }
import ../controls { Controls }
import ../helpers { pixel_of, usual_window }
import ../lens
import ../world { World }

// The controls and the world, run as the page runs them. Times are in milliseconds.
pub data Sitting {
  house: World,
  frame_gap: Int = 16,
  window: Vec2 = usual_window,
  input: Controls = Controls(),
  now: Int = 0,
}

pub fn Sitting.wait(edit self, time: Int) {
  for _ in 0..time {
    @now += 1
    if @now % @frame_gap != 0 or @input.is_reading() { continue }
    camera = lens.camera(@input.framing, @window)
    if @input.take_turn() { @house.turn_stopcock() }
    (touch, rubbed) = @input.next_frame(camera, @window, F64(@now))
    @house.step(F32(@frame_gap) / 1000, touch, rubbed)
  }
}

pub fn Sitting.switch_reading(edit self) { @input.switch_reading(F64(@now)) }

// Zooms all the way in on a point, which stays at its pixel.
pub fn Sitting.zoom_in_on(edit self, center: Vec2) {
  (x, y) = pixel_of(center)
  @input.shift_view(Motion { x, y, scale: lens.most_zoom }, @window)
}

// The same pointer, over a point of the house.
pub fn moved(event: PointerEvent, at: Vec2, window: Vec2, framing: Zoom) -> PointerEvent {
  (x, y) = pixel_of(at, window, framing)
  PointerEvent { ..event, x, y, width: window.x, height: window.y }
}

// `at` is the point of the house that's under it while the view is zoomed out.
pub fn Sitting.mouse(self, at: Vec2, pressure: F64) -> PointerEvent {
  moved(PointerEvent { pressure, time_stamp: F64(@now) }, at, @window, Zoom())
}

// The mouse, with its button down, over a point of the house in the view as it is now.
pub fn Sitting.mouse_over(self, at: Vec2) -> PointerEvent {
  moved(@mouse(at, 0.5), at, @window, @input.framing)
}

pub fn Sitting.finger(self, id: Int, at: Vec2) -> PointerEvent {
  PointerEvent { ..@mouse(at, 0.0), touch: true, id }
}

// Pointer 0 is the mouse, and the others are fingers.
pub fn Sitting.pointer(self, id: u8, at: Vec2, pressure: F64 = 0.5) -> PointerEvent {
  if id % 3 == 0 { @mouse(at, pressure) } else { @finger(Int(id % 3), at) }
}

// Whether each rib that was there on arrival has melted.
pub fn melted_ribs(house: World) -> List<Bool> {
  ferns = house.night.spots.flat_map(spot => spot.ferns.filter(fern => fern.message < 4))
  ferns.flat_map(fern => fern.ribs.map(rib => rib.melted_at is not none))
}
