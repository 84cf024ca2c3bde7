import ./helpers { pixel_of, usual_window }
import ./house/hand { Hand }
import ./house/pipework
import ./world { World }
import ./landmarks { beside_ferns, indoors, joint_under, on_mend, on_stopcock, vacant }

// A rub moves whichever pointer is there, a tap brings a new finger, and a mouse can go out of the
// window and come back in. The others happen under a pointer that keeps still.
type Act = rub(u8, u8) | tap(u8, u8) | come_back(u8, u8) | zoom(u8) | pan(i8, i8) | resize(u8)

test "the hand warms a stroke just where a pointer has been rubbed" (acts: List<Act>) {
  var input = Controls(), event = PointerEvent { width: 400.0, height: 300.0 }
  input.move(event)
  var warm_hand = input.hand_after(none, event)
  for act in acts {
    match act {
      :rub(x, y) => {
        event = PointerEvent { ..event, x: F64(x), y: F64(y) }
        input.move(event)
      }
      :tap(x, y) => {
        if event.touch { input.lift(event) }
        event = PointerEvent { ..event, x: F64(x), y: F64(y), touch: true, id: event.id + 1 }
        input.press(event)
      }
      :come_back(x, y) => {
        input.leave(event)
        event = PointerEvent { ..event, x: F64(x), y: F64(y), touch: false, id: 0 }
        input.move(event)
      }
      :zoom(amount) =>
        input.shift_view(Motion { x: 200.0, y: 150.0, scale: F64(amount) / 32.0 }, window_of(event))
      :pan(dx, dy) =>
        input.shift_view(Motion { x: 200.0, y: 150.0, dx: F64(dx), dy: F64(dy) }, window_of(event))
      :resize(extra) => event.width = 300.0 + F64(extra)
    }

    was_at = warm_hand.touch.at
    warm_hand = input.hand_after(warm_hand, event)
    expect warm_hand.warmth.to == warm_hand.touch.at
    expect warm_hand.warmth.from == if act is :rub(_, _) { was_at } else { warm_hand.touch.at }
  }
}

type Stray = move(u8, u8) | leave | long_press

test "a finger keeps the hand until it's lifted, through a long press or an idle mouse's moves" (
  strays: List<Stray>,
) {
  mouse = PointerEvent { width: 400.0, height: 300.0 }
  finger = PointerEvent { ..mouse, x: 300.0, y: 100.0, touch: true, id: 2 }
  var input = Controls()
  input.press(finger)
  closed = input.hand_after(none, finger)
  for stray in strays {
    match stray {
      :move(x, y) => input.move(PointerEvent { ..mouse, x: F64(x), y: F64(y) })
      :leave => input.leave(mouse)
      :long_press => input.open_menu(finger)
    }

    expect closed.touch.is_pressed and input.hand_after(closed, finger).touch == closed.touch
  }

  input.lift(finger)
  input.move(mouse)
  expect not input.hand_after(closed, mouse).touch.is_pressed
}

test "the middle button drags the view, and doesn't close the hand" {
  start = PointerEvent { x: 200.0, y: 150.0, width: 400.0, height: 300.0, button: 1, pressure: 0.5 }
  var input = Controls()
  input.shift_view(Motion { x: 200.0, y: 150.0, scale: 2.0 }, window_of(start))
  input.press(start)
  first = input.hand_after(none, start)
  input.move(PointerEvent { ..start, x: 260.0, y: 120.0 })
  last = input.hand_after(first, start).touch
  expect (last.at - first.touch.at).length() < 0.01 and not last.is_pressed
}

// The hand of the next frame, which comes a second after the event.
fn Controls.hand_after(edit self, before: Hand?, event: PointerEvent) -> Hand {
  camera = lens.camera(@framing, window_of(event))
  (touch, _) = @next_frame(camera, window_of(event), event.time_stamp + 1000.0)
  Hand(touch else panic("the hand has gone"), before)
}

// The controls and the world, run as the page runs them. Times are in milliseconds.
type Sitting {
  house: World,
  frame_gap: Int = 16,
  window: Vec2 = usual_window,
  input: Controls = Controls(),
  now: Int = 0,
}

fn Sitting.wait(edit self, time: Int) {
  for _ in 0..time {
    @now += 1
    if @now % @frame_gap != 0 or @input.is_reading() { continue }
    camera = lens.camera(@input.framing, @window)
    if @input.take_turn() { @house.turn_stopcock() }
    (touch, rubbed) = @input.next_frame(camera, @window, F64(@now))
    @house.step(F32(@frame_gap) / 1000, touch, rubbed)
  }
}

// `at` is the point of the house that's under it while the view is zoomed out.
fn Sitting.mouse(self, at: Vec2, pressure: F64) -> PointerEvent {
  moved(PointerEvent { pressure, time_stamp: F64(@now) }, at, @window, Zoom())
}

// The same pointer, over a point of the house.
fn moved(event: PointerEvent, at: Vec2, window: Vec2, framing: Zoom) -> PointerEvent {
  (x, y) = pixel_of(at, window, framing)
  PointerEvent { ..event, x, y, width: window.x, height: window.y }
}

fn Sitting.finger(self, id: Int, at: Vec2) -> PointerEvent {
  PointerEvent { ..@mouse(at, 0.0), touch: true, id }
}

// Whether each rib that was there on arrival has melted.
fn melted_ribs(house: World) -> List<Bool> {
  ferns = house.night.spots.flat_map(spot => spot.ferns.filter(fern => fern.message < 4))
  ferns.flat_map(fern => fern.ribs.map(rib => rib.melted_at is not none))
}

test "any pinch leaves the house as if nobody had touched it" (
  stops: [(u8, u8); 8],
  gap: u8,
  frame_gap: u8,
  does_first_stay: Bool,
) {
  places = stops.map(((x, y)) => indoors(x, y))
  (stays, goes) = if does_first_stay { (1, 2) } else { (2, 1) }
  var pinched = Sitting { house: World(3), frame_gap: 5 + Int(frame_gap % 200) }
  var untouched = copy pinched
  pinched.input.press(pinched.finger(1, places[0]))
  pinched.input.move(pinched.finger(1, places[1]))
  pinched.wait(150 - Int(gap % 151))
  pinched.input.press(pinched.finger(2, places[2]))
  pinched.input.move(pinched.finger(goes, places[3]))
  pinched.wait(Int(gap))
  pinched.input.lift(pinched.finger(goes, places[3]))
  pinched.input.move(pinched.finger(stays, places[4]))
  pinched.wait(300)

  // A third finger takes over from the one that was left.
  pinched.input.press(pinched.finger(3, places[5]))
  pinched.input.lift(pinched.finger(stays, places[4]))
  pinched.input.move(pinched.finger(3, places[6]))
  pinched.wait(300)
  pinched.input.lift(pinched.finger(3, places[7]))
  pinched.wait(300)

  untouched.wait(pinched.now)
  expect melted_ribs(pinched.house).count(is_melted => is_melted) == 0
  expect pinched.house.night.spots == untouched.house.night.spots
  expect pinched.house.skin == untouched.house.skin and not pinched.house.is_stopcock_open
}

test "a lone finger waits for 0.15 seconds or until it lifts, and then melts all that it rubbed" (
  stops: [(u8, u8); 4],
  frame_gap: u8,
  does_lift: Bool,
) {
  places = stops.map(((x, y)) => indoors(x, y))
  var visit = Sitting { house: World(3), frame_gap: 5 + Int(frame_gap % 200) }
  var by_mouse = copy visit.house
  visit.input.press(visit.finger(1, places[0]))
  for at in places {
    by_mouse.step(0, Touch { at, is_pressed: true })
    visit.input.move(visit.finger(1, at))
    visit.wait(37)
    expect visit.house.hand is none and not melted_ribs(visit.house).has(true)
  }

  if does_lift {
    visit.input.lift(visit.finger(1, places[3]))
    visit.input.leave(visit.finger(1, places[3]))
  } else {
    visit.wait(2)
  }

  visit.wait(visit.frame_gap)
  expect melted_ribs(visit.house) == melted_ribs(by_mouse)
  expect (visit.house.hand is none) == does_lift
}

test "a tap melts its ribs and rime at any frame rate, holds nothing, and leaves the wall cold" {
  var visit = Sitting { house: World(3), frame_gap: each(4, 16, 200) }
  joint = joint_under(beside_ferns)
  visit.input.press(visit.finger(1, beside_ferns))
  visit.wait(50)
  visit.input.lift(visit.finger(1, beside_ferns))
  for _ in 0..200 {
    visit.wait(1)
    expect visit.house.hand is none
  }

  expect melted_ribs(visit.house).has(true) and visit.house.skin.patches[joint].rime < 0.1
  visit.wait(10_000)
  expect visit.house.skin.patches[joint].rime > 0.3
}

test "a finger that's joined or interrupted has only melted if its wait was over, frame or no frame" {
  var visit = Sitting { house: World(3), frame_gap: 200 }
  waited = each(150, 151)
  visit.input.press(visit.finger(1, beside_ferns))
  visit.wait(waited)
  if each(true, false) {
    visit.input.press(visit.finger(2, vec2(60, 50)))
  } else {
    visit.input.leave(visit.finger(1, beside_ferns))
  }

  visit.wait(400)
  expect melted_ribs(visit.house).has(true) == (waited == 151)
}

test "a finger that rests on the copper through a move brings a question" {
  var visit = Sitting { house: World(3) }
  visit.input.press(visit.finger(1, beside_ferns))
  while visit.house.night.message == 4 { visit.wait(100) }
  expect visit.house.night.exchange.purpose == :question
}

test "a mouse holds the pipe from the next frame" {
  var visit = Sitting { house: World(3) }
  visit.input.press(visit.mouse(beside_ferns, 0.5))
  visit.wait(visit.frame_gap)
  expect visit.house.hand?.grip == joint_under(beside_ferns)
}

test "what a finger rubbed while there was no picture can be forgotten" {
  var visit = Sitting { house: World(3) }
  visit.input.press(visit.finger(1, beside_ferns))
  visit.input.move(visit.finger(1, vec2(100, 2)))
  if each(true, false) { visit.input.lift(visit.finger(1, vec2(100, 2))) }
  visit.input.forget_rubs()
  visit.wait(400)
  expect not melted_ribs(visit.house).has(true)
}

test "the hand opens when a mouse whose release was lost moves on" {
  var visit = Sitting { house: World(3) }
  visit.input.press(visit.mouse(beside_ferns, 0.5))
  visit.wait(visit.frame_gap)
  visit.input.move(visit.mouse(beside_ferns + vec2(1, 0), 0.0))
  visit.wait(visit.frame_gap)
  expect visit.house.hand?.touch.is_pressed == false and visit.house.hand?.grip is none
}

type Click = press(is_main: Bool) | release(is_reported: Bool) | move(u8, u8)

test "a moving mouse only closes the hand or drags the view while that button is really down" (
  clicks: List<Click>,
) {
  var input = Controls(), event = PointerEvent { width: 400.0, height: 300.0 }
  input.shift_view(Motion { x: 200.0, y: 150.0, scale: 4.0 }, window_of(event))
  for click in clicks {
    is_down = event.pressure > 0.0
    match click {
      :press(is_main) => if not is_down {
        event = PointerEvent { ..event, pressure: 0.5, button: if is_main { 0 } else { 1 } }
        input.press(event)
      }
      :release(is_reported) => {
        event.pressure = 0.0
        if is_reported { input.lift(event) }
      }
      :move(x, y) => {
        framing = input.framing
        event = PointerEvent { ..event, x: F64(x), y: F64(y) }
        input.move(event)
        expect input.hand_after(none, event).touch.is_pressed == (is_down and event.button == 0)
        has_panned = (input.framing.x, input.framing.y) != (framing.x, framing.y)
        expect not has_panned or (is_down and event.button == 1)
      }
    }
  }
}

test "a mouse that keeps still lets go of its joint as soon as the view has moved that away" {
  var visit = Sitting { house: World(3) }
  (before, under) = (pipework.joint_at(98, 20), joint_under(beside_ferns))
  visit.input.press(visit.mouse(beside_ferns, 0.5))
  while not visit.house.night.exchange.signal.is_ringing(before) { visit.wait(1) }
  tick = visit.house.night.now
  (x, y) = pixel_of(vec2(120, 20))
  visit.input.shift_view(Motion { x, y, scale: 2.0 }, usual_window)
  while visit.house.night.now == tick { visit.wait(1) }
  expect visit.house.hand?.grip == pipework.joint_at(110, 20)
  expect visit.house.night.exchange.signal.is_ringing(under)
}

fn Sitting.switch_reading(edit self) { @input.switch_reading(F64(@now)) }

fn expect_same_house(a: World, b: World) {
  expect a.night.spots == b.night.spots and a.night.now == b.night.now and a.phase == b.phase
  expect a.night.exchange.games == b.night.exchange.games
  expect a.skin == b.skin and a.water.runnels == b.water.runnels
  expect a.is_stopcock_open == b.is_stopcock_open
}

// Pointer 0 is the mouse, and the others are fingers.
type Fidget = press(u8, u8, u8) | move(u8, u8, u8) | lift(u8) | wait(u8)

fn Sitting.pointer(self, id: u8, at: Vec2, pressure: F64 = 0.5) -> PointerEvent {
  if id % 3 == 0 { @mouse(at, pressure) } else { @finger(Int(id % 3), at) }
}

// Read comes on with beads running, a move on its way and a tap's patch still warm.
test "whatever the pointers do while Read is on, the night goes on as if that time had never passed" (
  fidgets: [Fidget; 16],
  delay: u8,
) {
  var reader = Sitting { house: World(3), frame_gap: 20 }
  reader.input.press(reader.finger(1, vec2(54, 47)))
  reader.input.lift(reader.finger(1, vec2(54, 47)))
  reader.wait(20 * Int(delay % 8))
  var unread = copy reader
  reader.switch_reading()
  for fidget in fidgets {
    match fidget {
      :press(id, x, y) => reader.input.press(reader.pointer(id, indoors(x, y)))
      :move(id, x, y) => reader.input.move(reader.pointer(id, indoors(x, y)))
      :lift(id) => reader.input.lift(reader.pointer(id, beside_ferns, 0.0))
      :wait(frames) => reader.wait(20 * Int(frames))
    }
  }

  for id in [u8(0), 1, 2] { reader.input.leave(reader.pointer(id, beside_ferns, 0.0)) }
  reader.switch_reading()
  reader.wait(1000)
  unread.wait(1000)
  expect melted_ribs(unread.house).has(true)
  expect_same_house(reader.house, unread.house)
}

test "a mouse that keeps still through a reading keeps the very joint that it held" {
  var reader = Sitting { house: World(3), frame_gap: 20 }
  reader.input.press(reader.mouse(beside_ferns, 0.5))
  reader.wait(20)
  reader.input.move(reader.mouse(beside_ferns - vec2(3, 0), 0.5))
  reader.wait(2000)
  reader.switch_reading()
  reader.wait(5000)
  reader.switch_reading()
  reader.wait(20)
  expect reader.house.hand?.grip == joint_under(beside_ferns)
}

test "after a reading the hand comes back where the pointer is, and has melted nothing on its way" {
  var visit = Sitting { house: World(3) }
  visit.input.move(visit.mouse(vec2(6, 50), 0.0))
  visit.wait(100)
  visit.switch_reading()
  visit.input.move(visit.mouse(vec2(154, 50), 0.0))
  visit.wait(each(0, 1000))
  visit.switch_reading()
  visit.wait(100)
  expect visit.house.hand?.touch.at == vec2(154, 50) and not melted_ribs(visit.house).has(true)
}

test "while Read is on, a mouse or one finger drags the view" {
  var visit = Sitting { house: World(3) }
  id = each(u8(0), 1)
  visit.input.shift_view(Motion { x: 624.0, y: 448.0, scale: 2.0 }, usual_window)
  visit.switch_reading()
  visit.input.press(visit.pointer(id, vec2(80, 53)))
  visit.input.move(visit.pointer(id, vec2(119, 53)))
  expect visit.input.framing.x.is_near(0.375, 0.001) and visit.input.framing.y == 0.5
}

fn Sitting.click(edit self, id: u8, at: Vec2, time: Int = 0) {
  @input.press(@pointer(id, at))
  @wait(time)
  @input.lift(@pointer(id, at, 0.0))
}

fn Sitting.is_open_soon(edit self) -> Bool {
  @wait(3 * @frame_gap)
  @house.is_stopcock_open
}

test "a short or a long click or tap turns the stopcock once, as it lifts" {
  var visit = Sitting { house: World(3) }
  (id, time) = (each(u8(0), 1), each(0, 100, 3000))
  for was_open in [false, true, false] {
    visit.input.press(visit.pointer(id, on_stopcock))
    visit.wait(time)
    expect visit.house.is_stopcock_open == was_open
    visit.input.lift(visit.pointer(id, on_stopcock, 0.0))
    if id == 1 { visit.input.leave(visit.pointer(id, on_stopcock, 0.0)) }
    visit.wait(visit.frame_gap)
    expect visit.house.is_stopcock_open != was_open and visit.is_open_soon() != was_open
  }
}

test "a click turns it from four units away, and from no farther" {
  var visit = Sitting { house: World(3) }
  heading = each(vec2(1, 0), vec2(-1, 0), vec2(0, 1), vec2(0, -1))
  visit.click(0, on_stopcock + heading * 4.125)
  visit.click(0, on_stopcock + (heading + heading.perpendicular()) * 3)
  expect not visit.is_open_soon()
  visit.click(0, on_stopcock + heading * 4)
  expect visit.is_open_soon()
}

test "each of several clicks between two frames counts" {
  var visit = Sitting { house: World(3) }
  clicks = each(2, 3)
  for _ in 0..clicks { visit.click(0, on_stopcock) }
  expect visit.is_open_soon() == (clicks == 3)
}

test "in a view that's zoomed in, the stopcock is turned where it now appears" {
  var visit = Sitting { house: World(3) }
  (x, y) = pixel_of(vec2(110, 42))
  visit.input.shift_view(Motion { x, y, scale: 2.0 }, usual_window)
  visit.click(0, on_stopcock)
  expect not visit.is_open_soon()
  visit.click(0, vec2(138, 42))
  expect visit.is_open_soon()
}

test "a drag onto the stopcock, off it, or off it and back turns nothing" {
  var visit = Sitting { house: World(3) }
  (id, aside) = (each(u8(0), 1), vec2(119, 42))
  stops = each(
    [aside, aside, on_stopcock],
    [on_stopcock, aside, aside],
    [on_stopcock, aside, on_stopcock],
  )
  visit.input.press(visit.pointer(id, stops[0]))
  for at in stops { visit.input.move(visit.pointer(id, at)) }
  visit.input.lift(visit.pointer(id, stops[2], 0.0))
  expect not visit.is_open_soon()
}

// A finger lands on the first of these places along the vacant flat's pipe, and lifts at the last.
fn Sitting.rub(edit self, stops: [F32]) {
  @input.press(@finger(1, vec2(stops[0], 42)))
  for x in stops {
    @input.move(@finger(1, vec2(x, 42)))
    @wait(100)
  }

  @input.lift(@finger(1, vec2(stops[stops.size - 1], 42)))
}

test "on a phone, a rub or a short drag leaves the stopcock shut" {
  var visit = Sitting { house: World(3), window: each(vec2(390, 800), vec2(320, 568)) }
  to_and_fro = List.filled_by(18, k => if k % 2 == 0 { F32(120.5) } else { 127.5 })
  rubs: List<List<F32>> = [[124] + to_and_fro + [124], [119, 121], [119, 123], [116.5, 120.1]]
  visit.rub(each(rubs))
  expect not visit.is_open_soon()
}

test "on a phone, a tap that slips a little or lasts two seconds turns the stopcock" {
  var visit = Sitting { house: World(3), window: vec2(390, 800) }
  visit.rub([124, 125.5])
  expect visit.is_open_soon()
  visit.click(1, vec2(121, 42), time: 2000)
  expect not visit.is_open_soon()
}

test "a pinch that begins on the stopcock turns nothing, however late its second finger is" {
  var visit = Sitting { house: World(3) }
  visit.input.press(visit.finger(1, on_stopcock))
  visit.wait(each(0, 1000))
  visit.input.press(visit.finger(2, vec2(126, 44)))
  for id in each([1, 2], [2, 1]) {
    visit.input.lift(visit.finger(id, if id == 1 { on_stopcock } else { vec2(126, 44) }))
    expect not visit.is_open_soon()
  }
}

// What can happen during a press. A slip is measured from where that began.
type Upset = slip(i8, i8) | frame | idle_mouse | pan(i8) | zoom(Bool) | resize(i8) | glance

// No distance between these points is exactly three units or four.
fn on_grid(x: i8, y: i8) -> Vec2 { vec2(F32(x % 13), F32(y % 7)) * 0.35 }

test "a press turns the stopcock just if it's a tap that stays there, in a view that keeps still" (
  start: (i8, i8),
  upsets: List<Upset>,
  last_slip: (i8, i8),
) {
  window = each(vec2(320, 568), vec2(390, 800), vec2(844, 390), vec2(1248, 896))
  (scale, is_finger) = (each(1.0, 2.0), each(true, false))
  var input = Controls(), today = Pointers(), size = window
  (x, y) = pixel_of(on_stopcock, window)
  input.shift_view(Motion { x, y, scale }, window)
  framing = input.framing
  view = lens.camera(framing, window)
  from = on_stopcock + on_grid(start.0, start.1)
  var event = moved(PointerEvent { touch: is_finger, id: 1, pressure: 0.5 }, from, size, framing)
  input.press(event)
  today.press(event)

  var places = List.filled(1, from), has_moved = false
  for upset in upsets[..min(upsets.size, 4)] {
    match upset {
      :slip(dx, dy) => {
        places.push(from + on_grid(dx, dy))
        event = moved(event, from + on_grid(dx, dy), size, framing)
        input.move(event)
        _ = today.move(event)
      }
      :idle_mouse => input.move(PointerEvent { width: size.x, height: size.y })
      :pan(dx) => input.shift_view(Motion { x, y, dx: F64(dx) }, size)
      :zoom(is_in) => input.shift_view(Motion { x, y, scale: if is_in { 2.0 } else { 0.5 } }, size)
      :resize(extra) => size = window + F32(extra % 2)
      // Read shrinks the picture, and then it grows back.
      :glance => for _ in 0..2 { input.switch_reading(0) }
      :frame => {}
    }

    camera = lens.camera(input.framing, size)
    if upset is :frame | :resize(_) { _ = input.next_frame(camera, size, 0) }
    if camera != view or size != window or upset == :glance { has_moved = true }
  }

  to = from + on_grid(last_slip.0, last_slip.1)
  event = PointerEvent { ..moved(event, to, size, framing), pressure: 0.0 }
  is_tap = today.lift(event)
  expect (input.lift(event) is not none) == is_tap
  is_there = [from, to].all(end => (end - on_stopcock).length() <= 4)
  has_strayed = (places + [to]).any(place => (place - from).length() > 3)
  expect input.take_turn() == (is_tap and is_there and not has_strayed and not has_moved)
}

type Misfire = middle_button | interrupted | no_press | reading | no_picture

test "nothing but a click that the visitor can see turns it" {
  var visit = Sitting { house: World(3) }
  (misfire, mouse) = (each(Misfire.all), visit.mouse(on_stopcock, 0.5))
  event = PointerEvent { ..mouse, button: if misfire == :middle_button { 1 } else { 0 } }
  if misfire == :reading { visit.switch_reading() }
  if misfire != :no_press { visit.input.press(event) }
  if misfire == :interrupted { visit.input.leave(event) }
  visit.input.lift(PointerEvent { ..event, pressure: 0.0 })
  if misfire == :reading { visit.switch_reading() }
  if misfire == :no_picture { visit.input.forget_rubs() }
  expect not visit.is_open_soon()
}

test "a click just before Read is switched on isn't lost" {
  var visit = Sitting { house: World(3) }
  visit.click(0, on_stopcock)
  visit.switch_reading()
  visit.wait(1000)
  visit.switch_reading()
  expect visit.is_open_soon()
}

test "a tap shuts the stopcock and melts what's under it, and the rest stands until the boiler" {
  set_time_limit(2m)
  var visit = Sitting { house: World(3), frame_gap: 200 }
  while visit.house.night.message < 5 { visit.wait(200) }
  visit.click(0, on_stopcock)
  visit.input.leave(visit.mouse(on_stopcock, 0.0))
  while visit.house.night.message < 7 { visit.wait(200) }
  visit.click(1, vec2(121, 42), time: 50)
  expect not visit.is_open_soon() and visit.house.skin.patches[pipework.stopcock].rime < 0.1

  left = visit.house.night.spots[vacant]
  expect left.ferns.map(fern => Int(fern.ribs.size)) == [15, 15]
  expect left.ferns.all(fern => fern.ribs.any(rib => rib.melted_at is none))
  while visit.house.boiler_warmth() is none { visit.wait(200) }
  expect visit.house.night.spots[vacant] == left
}

// Zooms all the way in on a point, which stays at its pixel.
fn Sitting.zoom_in_on(edit self, center: Vec2) {
  (x, y) = pixel_of(center)
  @input.shift_view(Motion { x, y, scale: lens.most_zoom }, @window)
}

// The mouse, with its button down, over a point of the house in the view as it is now.
fn Sitting.mouse_over(self, at: Vec2) -> PointerEvent {
  moved(@mouse(at, 0.5), at, @window, @input.framing)
}

test "at full zoom, a press on a fern below the copper melts it, and the move arrives" {
  var visit = Sitting { house: World(3) }
  (is_zoomed, y) = each((true, 22.4), (true, 21.5), (false, 22.4))
  if is_zoomed { visit.zoom_in_on(beside_ferns) }
  visit.input.press(visit.mouse_over(vec2(98, F32(y))))
  while visit.house.night.message == 4 {
    visit.wait(visit.frame_gap)
    expect (visit.house.hand?.grip is none) == is_zoomed
  }

  talk = visit.house.night.exchange
  expect melted_ribs(visit.house).has(true)
    and talk.purpose == if is_zoomed { :move } else { :question }
  expect talk.turns().last()?.notation() == if is_zoomed { "d2–d4" } else { "Ng8–f6" }
}

test "at full zoom, a press on the copper's edge muffles the move, and a drag off it lets go" {
  var visit = Sitting { house: World(3) }
  visit.zoom_in_on(beside_ferns)
  visit.input.press(visit.mouse_over(vec2(99, 20.5)))
  while visit.house.night.message == 4 { visit.wait(100) }
  expect visit.house.night.exchange.purpose == :question
  visit.input.move(visit.mouse_over(vec2(99, 22.4)))
  visit.wait(visit.frame_gap)
  expect visit.house.hand?.touch.is_pressed == true and visit.house.hand?.grip is none
}

test "at full zoom, a press on the mend in the vacant flat's pipe takes hold" {
  var visit = Sitting { house: World(3) }
  visit.zoom_in_on(on_stopcock)
  visit.input.press(visit.mouse_over(on_mend))
  visit.wait(visit.frame_gap)
  expect visit.house.hand?.grip is some(joint)
    and (pipework.place_of(joint) - on_mend).length() == 2
}
