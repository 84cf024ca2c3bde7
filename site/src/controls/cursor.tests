import shading { Vec2, vec2 }
import extra/gestures { Motion }
import ../controls { Controls }
import ../house/hand { Hand }
import ../landmarks { beside_ferns, joint_under }
import ../lens
import ../world { World }
import ./events { window_of }
import ./sitting { Sitting }

// The hand of the next frame, which comes a second after the event.
fn Controls.hand_after(edit self, before: Hand?, event: PointerEvent) -> Hand {
  camera = lens.camera(@framing, window_of(event))
  (touch, _) = @next_frame(camera, window_of(event), event.time_stamp + 1000.0)
  Hand(touch else panic("the hand has gone"), before)
}

// A rub moves whichever pointer is there, a tap brings a new finger, and a mouse can go out of the
// window and come back in. The others happen under a pointer that keeps still.
type Act = rub(u8, u8) | tap(u8, u8) | come_back(u8, u8) | zoom(u8) | pan(i8, i8) | resize(u8)

test "the hand warms a stroke just where a pointer has been rubbed" (acts: List<Act>) {
  var input = Controls(), event = PointerEvent { width: 400.0, height: 300.0 }
  input.move(event)
  var warm_hand = input.hand_after(none, event)
  for act in acts {
    match act {
      :rub(x, y) => {
        event = PointerEvent { ..event, x: F64(x), y: F64(y) }
        input.move(event)
      }
      :tap(x, y) => {
        if event.touch { input.lift(event) }
        event = PointerEvent { ..event, x: F64(x), y: F64(y), touch: true, id: event.id + 1 }
        input.press(event)
      }
      :come_back(x, y) => {
        input.leave(event)
        event = PointerEvent { ..event, x: F64(x), y: F64(y), touch: false, id: 0 }
        input.move(event)
      }
      :zoom(amount) =>
        input.shift_view(Motion { x: 200.0, y: 150.0, scale: F64(amount) / 32.0 }, window_of(event))
      :pan(dx, dy) =>
        input.shift_view(Motion { x: 200.0, y: 150.0, dx: F64(dx), dy: F64(dy) }, window_of(event))
      :resize(extra) => event.width = 300.0 + F64(extra)
    }

    was_at = warm_hand.touch.at
    warm_hand = input.hand_after(warm_hand, event)
    expect warm_hand.warmth.to == warm_hand.touch.at
    expect warm_hand.warmth.from == if act is :rub(_, _) { was_at } else { warm_hand.touch.at }
  }
}

type Stray = move(u8, u8) | leave | long_press

test "a finger keeps the hand until it's lifted, through a long press or an idle mouse's moves" (
  strays: List<Stray>,
) {
  mouse = PointerEvent { width: 400.0, height: 300.0 }
  finger = PointerEvent { ..mouse, x: 300.0, y: 100.0, touch: true, id: 2 }
  var input = Controls()
  input.press(finger)
  closed = input.hand_after(none, finger)
  for stray in strays {
    match stray {
      :move(x, y) => input.move(PointerEvent { ..mouse, x: F64(x), y: F64(y) })
      :leave => input.leave(mouse)
      :long_press => input.open_menu(finger)
    }

    expect closed.touch.is_pressed and input.hand_after(closed, finger).touch == closed.touch
  }

  input.lift(finger)
  input.move(mouse)
  expect not input.hand_after(closed, mouse).touch.is_pressed
}

test "a mouse holds the pipe from the next frame" {
  var visit = Sitting { house: World(3) }
  visit.input.press(visit.mouse(beside_ferns, 0.5))
  visit.wait(visit.frame_gap)
  expect visit.house.hand?.grip == joint_under(beside_ferns)
}

test "the hand opens when a mouse whose release was lost moves on" {
  var visit = Sitting { house: World(3) }
  visit.input.press(visit.mouse(beside_ferns, 0.5))
  visit.wait(visit.frame_gap)
  visit.input.move(visit.mouse(beside_ferns + vec2(1, 0), 0.0))
  visit.wait(visit.frame_gap)
  expect visit.house.hand?.touch.is_pressed == false and visit.house.hand?.grip is none
}

test "the middle button drags the view, and doesn't close the hand" {
  start = PointerEvent { x: 200.0, y: 150.0, width: 400.0, height: 300.0, button: 1, pressure: 0.5 }
  var input = Controls()
  input.shift_view(Motion { x: 200.0, y: 150.0, scale: 2.0 }, window_of(start))
  input.press(start)
  first = input.hand_after(none, start)
  input.move(PointerEvent { ..start, x: 260.0, y: 120.0 })
  last = input.hand_after(first, start).touch
  expect (last.at - first.touch.at).length() < 0.01 and not last.is_pressed
}

type Click = press(is_main: Bool) | release(is_reported: Bool) | move(u8, u8)

test "a moving mouse only closes the hand or drags the view while that button is really down" (
  clicks: List<Click>,
) {
  var input = Controls(), event = PointerEvent { width: 400.0, height: 300.0 }
  input.shift_view(Motion { x: 200.0, y: 150.0, scale: 4.0 }, window_of(event))
  for click in clicks {
    is_down = event.pressure > 0.0
    match click {
      :press(is_main) => if not is_down {
        event = PointerEvent { ..event, pressure: 0.5, button: if is_main { 0 } else { 1 } }
        input.press(event)
      }
      :release(is_reported) => {
        event.pressure = 0.0
        if is_reported { input.lift(event) }
      }
      :move(x, y) => {
        framing = input.framing
        event = PointerEvent { ..event, x: F64(x), y: F64(y) }
        input.move(event)
        expect input.hand_after(none, event).touch.is_pressed == (is_down and event.button == 0)
        has_panned = (input.framing.x, input.framing.y) != (framing.x, framing.y)
        expect not has_panned or (is_down and event.button == 1)
      }
    }
  }
}
