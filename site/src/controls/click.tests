import shading { Vec2, vec2 }
import extra/gestures { Motion, Pointers }
import ../controls { Controls }
import ../helpers { pixel_of, usual_window }
import ../house/pipework
import ../landmarks { on_stopcock, vacant }
import ../lens
import ../world { World }
import ./sitting { Sitting, moved }

fn Sitting.click(edit self, id: u8, at: Vec2, time: Int = 0) {
  @input.press(@pointer(id, at))
  @wait(time)
  @input.lift(@pointer(id, at, 0.0))
}

fn Sitting.is_open_soon(edit self) -> Bool {
  @wait(3 * @frame_gap)
  @house.is_stopcock_open
}

test "a short or a long click or tap turns the stopcock once, as it lifts" {
  var visit = Sitting { house: World(3) }
  (id, time) = (each(u8(0), 1), each(0, 100, 3000))
  for was_open in [false, true, false] {
    visit.input.press(visit.pointer(id, on_stopcock))
    visit.wait(time)
    expect visit.house.is_stopcock_open == was_open
    visit.input.lift(visit.pointer(id, on_stopcock, 0.0))
    if id == 1 { visit.input.leave(visit.pointer(id, on_stopcock, 0.0)) }
    visit.wait(visit.frame_gap)
    expect visit.house.is_stopcock_open != was_open and visit.is_open_soon() != was_open
  }
}

test "a click turns it from four units away, and from no farther" {
  var visit = Sitting { house: World(3) }
  heading = each(vec2(1, 0), vec2(-1, 0), vec2(0, 1), vec2(0, -1))
  visit.click(0, on_stopcock + heading * 4.125)
  visit.click(0, on_stopcock + (heading + heading.perpendicular()) * 3)
  expect not visit.is_open_soon()
  visit.click(0, on_stopcock + heading * 4)
  expect visit.is_open_soon()
}

test "each of several clicks between two frames counts" {
  var visit = Sitting { house: World(3) }
  clicks = each(2, 3)
  for _ in 0..clicks { visit.click(0, on_stopcock) }
  expect visit.is_open_soon() == (clicks == 3)
}

test "a click just before Read is switched on isn't lost" {
  var visit = Sitting { house: World(3) }
  visit.click(0, on_stopcock)
  visit.switch_reading()
  visit.wait(1000)
  visit.switch_reading()
  expect visit.is_open_soon()
}

test "in a view that's zoomed in, the stopcock is turned where it now appears" {
  var visit = Sitting { house: World(3) }
  (x, y) = pixel_of(vec2(110, 42))
  visit.input.shift_view(Motion { x, y, scale: 2.0 }, usual_window)
  visit.click(0, on_stopcock)
  expect not visit.is_open_soon()
  visit.click(0, vec2(138, 42))
  expect visit.is_open_soon()
}

test "a tap shuts the stopcock and melts what's under it, and the rest stands until the boiler" {
  set_time_limit(2m)
  var visit = Sitting { house: World(3), frame_gap: 200 }
  while visit.house.night.message() < 5 { visit.wait(200) }
  visit.click(0, on_stopcock)
  visit.input.leave(visit.mouse(on_stopcock, 0.0))
  while visit.house.night.message() < 7 { visit.wait(200) }
  visit.click(1, vec2(121, 42), time: 50)
  expect not visit.is_open_soon() and visit.house.skin.patches[pipework.stopcock].rime < 0.1

  left = visit.house.night.spots[vacant]
  expect left.ferns.map(fern => Int(fern.ribs.size)) == [15, 15]
  expect left.ferns.all(fern => fern.ribs.any(rib => rib.melted_at is none))
  while visit.house.boiler_warmth() is none { visit.wait(200) }
  expect visit.house.night.spots[vacant] == left
}

test "a drag onto the stopcock, off it, or off it and back turns nothing" {
  var visit = Sitting { house: World(3) }
  (id, aside) = (each(u8(0), 1), vec2(119, 42))
  stops = each(
    [aside, aside, on_stopcock],
    [on_stopcock, aside, aside],
    [on_stopcock, aside, on_stopcock],
  )
  visit.input.press(visit.pointer(id, stops[0]))
  for at in stops { visit.input.move(visit.pointer(id, at)) }
  visit.input.lift(visit.pointer(id, stops[2], 0.0))
  expect not visit.is_open_soon()
}

// A finger lands on the first of these places along the vacant flat's pipe, and lifts at the last.
fn Sitting.rub(edit self, stops: [F32]) {
  @input.press(@finger(1, vec2(stops[0], 42)))
  for x in stops {
    @input.move(@finger(1, vec2(x, 42)))
    @wait(100)
  }

  @input.lift(@finger(1, vec2(stops[stops.size - 1], 42)))
}

test "on a phone, a rub or a short drag leaves the stopcock shut" {
  var visit = Sitting { house: World(3), window: each(vec2(390, 800), vec2(320, 568)) }
  to_and_fro = List.filled_by(18, k => if k % 2 == 0 { F32(120.5) } else { 127.5 })
  middle: List<F32> = [on_stopcock.x]
  rubs: List<List<F32>> = [middle + to_and_fro + middle, [119, 121], [119, 123], [116.5, 120.1]]
  visit.rub(each(rubs))
  expect not visit.is_open_soon()
}

test "on a phone, a tap that slips a little or lasts two seconds turns the stopcock" {
  var visit = Sitting { house: World(3), window: vec2(390, 800) }
  visit.rub([on_stopcock.x, 125.5])
  expect visit.is_open_soon()
  visit.click(1, vec2(121, 42), time: 2000)
  expect not visit.is_open_soon()
}

test "a pinch that begins on the stopcock turns nothing, however late its second finger is" {
  var visit = Sitting { house: World(3) }
  visit.input.press(visit.finger(1, on_stopcock))
  visit.wait(each(0, 1000))
  visit.input.press(visit.finger(2, vec2(126, 44)))
  for id in each([1, 2], [2, 1]) {
    visit.input.lift(visit.finger(id, if id == 1 { on_stopcock } else { vec2(126, 44) }))
    expect not visit.is_open_soon()
  }
}

type Misfire = middle_button | interrupted | no_press | reading | no_picture

test "nothing but a click that the visitor can see turns it" {
  var visit = Sitting { house: World(3) }
  (misfire, mouse) = (each(Misfire.all), visit.mouse(on_stopcock, 0.5))
  event = PointerEvent { ..mouse, button: if misfire == :middle_button { 1 } else { 0 } }
  if misfire == :reading { visit.switch_reading() }
  if misfire != :no_press { visit.input.press(event) }
  if misfire == :interrupted { visit.input.leave(event) }
  visit.input.lift(PointerEvent { ..event, pressure: 0.0 })
  if misfire == :reading { visit.switch_reading() }
  if misfire == :no_picture { visit.input.forget_unseen() }
  expect not visit.is_open_soon()
}

// What can happen during a press. A slip is measured from where that began.
type Upset = slip(i8, i8) | frame | idle_mouse | pan(i8) | zoom(Bool) | resize(i8) | glance

// No distance between these points is exactly three units or four.
fn on_grid(x: i8, y: i8) -> Vec2 { vec2(F32(x % 13), F32(y % 7)) * 0.35 }

test "a press turns the stopcock just if it's a tap that stays there, in a view that keeps still" (
  start: (i8, i8),
  upsets: List<Upset>,
  last_slip: (i8, i8),
) {
  window = each(vec2(320, 568), vec2(390, 800), vec2(844, 390), vec2(1248, 896))
  (scale, is_finger) = (each(1.0, 2.0), each(true, false))
  var input = Controls(), today = Pointers(), size = window
  (x, y) = pixel_of(on_stopcock, window)
  input.shift_view(Motion { x, y, scale }, window)
  framing = input.framing
  view = lens.camera(framing, window)
  from = on_stopcock + on_grid(start.0, start.1)
  var event = moved(PointerEvent { touch: is_finger, id: 1, pressure: 0.5 }, from, size, framing)
  input.press(event)
  today.press(event)

  var places = List.filled(1, from), has_moved = false
  for upset in upsets[..min(upsets.size, 4)] {
    match upset {
      :slip(dx, dy) => {
        places.push(from + on_grid(dx, dy))
        event = moved(event, from + on_grid(dx, dy), size, framing)
        input.move(event)
        _ = today.move(event)
      }
      :idle_mouse => input.move(PointerEvent { width: size.x, height: size.y })
      :pan(dx) => input.shift_view(Motion { x, y, dx: F64(dx) }, size)
      :zoom(is_in) => input.shift_view(Motion { x, y, scale: if is_in { 2.0 } else { 0.5 } }, size)
      :resize(extra) => size = window + F32(extra % 2)
      // Read shrinks the picture, and then it grows back.
      :glance => for _ in 0..2 { input.switch_reading(0) }
      :frame => {}
    }

    camera = lens.camera(input.framing, size)
    if upset is :frame | :resize(_) { _ = input.next_frame(camera, size, 0) }
    if camera != view or size != window or upset == :glance { has_moved = true }
  }

  to = from + on_grid(last_slip.0, last_slip.1)
  event = PointerEvent { ..moved(event, to, size, framing), pressure: 0.0 }
  is_tap = today.lift(event)
  expect (input.lift(event) is not none) == is_tap
  is_there = [from, to].all(end => (end - on_stopcock).length() <= 4)
  has_strayed = (places + [to]).any(place => (place - from).length() > 3)
  expect input.take_turn() == (is_tap and is_there and not has_strayed and not has_moved)
}
